// Reads corrections.csv, works out which correction of each slot stands, and refuses a
// `corrected_on` that's tied, after today or before its work.
import csv
import time { Date }
import ./sheets { Row, Sheets }
import ./timesheets_file { Entry, Slot, is_row, slot }
import ./units { Day, Hours, Name, date_text }

// `entry` takes the place of whatever was in its slot. The names here are as they were typed.
pub data Correction { entry: Entry, made: Day, apprentice: Text, category: Text }

// `all` is in the order of the file, and `latest` has the one that stands in each corrected slot.
pub type Corrections {
  pub readonly all: List<Correction>,
  pub readonly latest: Map<Slot, Correction>,
}
  claim has_no_ties(@all) and are_latest(@latest, @all)

data CorrectionRow is csv.Csv {
  apprentice: Name,
  date: Date,
  category: Name,
  hours: Hours,
  corrected_on: Date,
}

spec fn has_no_ties(corrections: [Correction]) -> Bool {
  every one in corrections {
    every other in corrections {
      if one.entry.slot == other.entry.slot and one.made == other.made { one == other }
    }
  }
}

pub spec fn is_latest(corrections: [Correction], correction: Correction) -> Bool {
  corrections.has(correction) and every other in corrections {
    if other.entry.slot == correction.entry.slot { other.made <= correction.made }
  }
}

spec fn are_latest(latest: Map<Slot, Correction>, corrections: [Correction]) -> Bool {
  (every correction in corrections { latest.has(correction.entry.slot) })
    and every at, correction in latest {
      correction.entry.slot == at and is_latest(corrections, correction)
    }
}

pub fn Corrections.stands(self, correction: Correction) -> Bool {
  claim if @all.has(correction) { result == is_latest(@all, correction) }

  @latest.get(correction.entry.slot)?.made == correction.made
}

spec fn are_corrections(corrections: [Correction], rows: [Row<CorrectionRow>]) -> Bool {
  corrections.size == rows.size and every at, row in rows {
    (cells, correction) = (row.value, corrections[at])
    is_row(correction.entry, cells.apprentice, cells.date, cells.category, cells.hours)
      and correction.entry.place == row.place
      and correction.made == time.epoch_day(cells.corrected_on)
      and correction.apprentice == cells.apprentice
  }
}

pub fn read_corrections(files: Sheets, today: Day) -> Corrections {
  claim if succeeds {
    are_corrections(result.all, sheets.rows<CorrectionRow>(files, :corrections))
  }

  // No correction has a `corrected_on` after today.
  claim if succeeds {
    every correction in result.all { correction.made <= today }
  }

  // No correction loses to another while it's dated before its work, and no such one gives hours.
  claim if succeeds { none_too_early(result.all) }

  all = sheets.rows<CorrectionRow>(files, :corrections).map(row => {
    CorrectionRow { apprentice, date, category, hours, corrected_on } = row.value
    entry = Entry { slot: slot(apprentice, date, category), hours, place: row.place }
    Correction { entry, made: corrected_on.day_number(), apprentice, category }
  })

  refuse_ties(all)
  refuse_made_after_today(all, today)
  latest = latest_by_slot(all)
  corrections = Corrections { all, latest }
  refuse_made_before_work(corrections)
  corrections
}

fn latest_by_slot(corrections: [Correction]) -> Map<Slot, Correction> {
  claim are_latest(result, corrections)

  var latest = Map<Slot, Correction>()
  for correction in corrections {
    if latest.get(correction.entry.slot) is some(kept) and kept.made > correction.made { continue }
    latest[correction.entry.slot] = correction
  }

  latest
}

// The order of the rows can't settle a tie, since sorting the sheet would then change wages.
fn refuse_ties(corrections: [Correction]) {
  claim if succeeds { has_no_ties(corrections) }

  var lines = Map<(Slot, Day), Int>()
  for correction in corrections {
    Correction { entry, made, .. } = correction
    if lines.get((entry.slot, made)) is some(line) {
      fail entry.place.problem(
        "line {line} corrects the same entry on the same day, so keep just one"
      )
    }

    lines[(entry.slot, made)] = entry.place.line
  }
}

// One that's typed with the year 2062 would overrule every correction that's really made later.
fn refuse_made_after_today(corrections: [Correction], today: Day) {
  if corrections.first_where(correction => correction.made > today) is some(future) {
    fail future.entry.place.problem("corrected_on: {date_text(future.made)} is after today")
  }
}

spec fn none_too_early(corrections: [Correction]) -> Bool {
  every correction in corrections {
    if correction.made < time.epoch_day(correction.entry.slot.date) {
      is_latest(corrections, correction) and correction.entry.hours == 0
    }
  }
}

// An older correction could overrule one that's dated before its work. One of 0 hours that stands
// is let be, since that's how a row with a future date is removed.
fn refuse_made_before_work(corrections: Corrections) {
  claim succeeds == none_too_early(corrections.all)

  for correction in corrections.all {
    Correction { entry, made, .. } = correction
    if made < entry.slot.date.day_number()
        and not (entry.hours == 0 and corrections.stands(correction)) {
      fail entry.place.problem(
        "corrected_on: {date_text(made)} is before the row's date, {entry.slot.date}"
      )
    }
  }
}
