// Reads the timesheets and applies their corrections. That happens before any entry is checked or
// counted, so the rest of the program never sees what a correction replaced.
part proofs/timesheets

import csv
import time { Date }
import ./doubts { Doubt, find_doubts, has_row, is_warranted, rows_with_hours }
import ./sheets { Row, Sheets }
import ./timesheets_file { Entry, Slot, is_row, read_entries, slot }
import ./units { Day, Hours, Name, date_text }

// `entry` takes the place of whatever was in its slot. The names here are as they were typed.
pub data Correction { entry: Entry, made: Day, apprentice: Text, category: Text }

// An entry of no hours is the same as no entry, so those are left out of `entries`.
pub data Timesheets { entries: List<Entry>, doubts: List<Doubt> }

data CorrectionRow is csv.Csv {
  apprentice: Name,
  date: Date,
  category: Name,
  hours: Hours,
  corrected_on: Date,
}

pub spec fn times_listed(entries: [Entry], at: Slot, hours: Hours) -> Int {
  entries.count(entry => entry.slot == at and entry.hours == hours)
}

// Whether `right` is what the timesheet should have said all along, in any order. A slot that was
// corrected is there once, with its latest hours, and any other is there just as often as it was.
pub spec fn is_true_timesheet(right: [Entry], entries: [Entry], corrections: [Correction]) -> Bool {
  every at: Slot, hours: Hours {
    hours == 0
      or times_listed(right, at, hours)
        == if is_corrected(corrections, at) {
          Int(is_corrected_to(corrections, at, hours))
        } else {
          times_listed(entries, at, hours)
        }
  }
}

pub fn read_timesheets(files: Sheets, today: Day) -> Timesheets {
  claim if succeeds {
    is_true_timesheet(result.entries, read_entries(files), read_corrections(files))
      and every entry in result.entries { entry.hours != 0 }
  }

  claim if succeeds {
    every doubt: Doubt {
      result.doubts.has(doubt) == is_warranted(doubt, read_entries(files), read_corrections(files))
    }
  }

  // No hours are paid unnoticed with no timesheet row behind them.
  claim if succeeds {
    every entry: Entry {
      (any doubt in result.doubts {
        doubt.reason is :adds_an_entry and doubt.correction.entry == entry
      })
        == (result.entries.has(entry)
          and entry.hours > 0
          and not has_row(read_entries(files), entry.slot))
    }
  }

  // Where a slot has several rows with hours, none of them is dropped unnoticed.
  claim if succeeds {
    every row in read_entries(files) {
      if row.hours > 0 and rows_with_hours(read_entries(files), row.slot) >= 2 {
        result.entries.has(row) or any doubt in result.doubts {
          doubt.reason is :replaces_rows(_) and doubt.correction.entry.slot == row.slot
        }
      }
    }
  }

  // No correction can override one that's made after today, as one typed with the year 2062 would.
  claim if succeeds {
    every correction in read_corrections(files) { correction.made <= today }
  }

  // No correction loses to another while it's dated before its work, and no such one gives hours.
  claim if succeeds {
    every correction in read_corrections(files) {
      if correction.made < time.epoch_day(correction.entry.slot.date) {
        is_latest(read_corrections(files), correction) and correction.entry.hours == 0
      }
    }
  }

  entries = read_entries(files)
  corrections = read_corrections(files)
  if corrections.first_where(correction => correction.made > today) is some(future) {
    fail future.entry.place.problem("corrected_on: {date_text(future.made)} is after today")
  }

  if first_too_early(corrections) is some(early) {
    fail early.entry.place.problem(
      "corrected_on: {date_text(early.made)} is before the row's date, {early.entry.slot.date}"
    )
  }

  // This is first so that `entries` can be freed as soon as they've been corrected.
  doubts = find_doubts(entries, corrections)
  Timesheets { entries: corrected(entries, corrections).filter(entry => entry.hours != 0), doubts }
}

spec fn are_corrections(corrections: [Correction], rows: [Row<CorrectionRow>]) -> Bool {
  corrections.size == rows.size and every at, row in rows {
    (cells, correction) = (row.value, corrections[at])
    is_row(correction.entry, cells.apprentice, cells.date, cells.category, cells.hours)
      and correction.entry.place == row.place
      and correction.made == time.epoch_day(cells.corrected_on)
      and correction.apprentice == cells.apprentice
  }
}

spec fn has_no_ties(corrections: [Correction]) -> Bool {
  every one in corrections {
    every other in corrections {
      if one.entry.slot == other.entry.slot and one.made == other.made { one == other }
    }
  }
}

pub fn read_corrections(files: Sheets) -> List<Correction> {
  claim if succeeds {
    are_corrections(result, sheets.rows<CorrectionRow>(files, :corrections))
  }

  claim if succeeds { has_no_ties(result) }

  var corrections = List<Correction>(), lines = Map<(Slot, Day), Int>()
  rows = sheets.rows<CorrectionRow>(files, :corrections)
  for done, row in rows {
    invariant are_corrections(corrections, rows[..done])
    invariant every earlier in corrections { lines.has((earlier.entry.slot, earlier.made)) }

    CorrectionRow { apprentice, date, category, hours, corrected_on } = row.value
    entry = Entry { slot: slot(apprentice, date, category), hours, place: row.place }
    made = corrected_on.day_number()

    // The order of the rows can't settle a tie, since sorting the sheet would then change wages.
    if lines.get((entry.slot, made)) is some(line) {
      fail row.place.problem(
        "line {line} corrects the same entry on the same day, so keep just one"
      )
    }

    lines[(entry.slot, made)] = row.place.line
    corrections.push(Correction { entry, made, apprentice, category })
  }

  corrections
}

spec fn is_corrected(corrections: [Correction], at: Slot) -> Bool {
  any correction in corrections { correction.entry.slot == at }
}

pub spec fn is_latest(corrections: [Correction], correction: Correction) -> Bool {
  corrections.has(correction) and every other in corrections {
    if other.entry.slot == correction.entry.slot { other.made <= correction.made }
  }
}

spec fn is_corrected_to(corrections: [Correction], at: Slot, hours: Hours) -> Bool {
  any correction in corrections {
    correction.entry.slot == at
      and correction.entry.hours == hours
      and is_latest(corrections, correction)
  }
}

fn corrected(entries: [Entry], corrections: [Correction]) -> List<Entry> {
  // An entry that nobody corrected is kept, and a slot that was corrected has its latest
  // correction.
  claim every entry in entries { is_corrected(corrections, entry.slot) or result.has(entry) }
  claim every correction in corrections {
    any entry in result { entry.slot == correction.entry.slot }
  }

  claim every entry in result {
    if is_corrected(corrections, entry.slot) {
      any correction in corrections {
        correction.entry == entry and is_latest(corrections, correction)
      }
    } else {
      entries.has(entry)
    }
  }

  // Nothing is doubled, and a repeated row isn't merged, since that would be a guess.
  claim every at: Slot {
    result.count(entry => entry.slot == at)
      == if is_corrected(corrections, at) { 1 } else { entries.count(entry => entry.slot == at) }
  }

  claim if has_no_ties(corrections) { is_true_timesheet(result, entries, corrections) }

  latest = latest_by_slot(corrections)
  proof each_slot_is_replaced_once(entries, latest)
  entries.filter(entry => not latest.has(entry.slot))
    + latest.values().map(correction => correction.entry)
}

pub fn latest_by_slot(corrections: [Correction]) -> Map<Slot, Correction> {
  claim every correction in corrections { result.has(correction.entry.slot) }
  claim every at, correction in result {
    correction.entry.slot == at and is_latest(corrections, correction)
  }

  var latest = Map<Slot, Correction>()
  for done, correction in corrections {
    invariant every earlier in corrections[..done] {
      latest.get(earlier.entry.slot) is some(kept) and earlier.made <= kept.made
    }

    invariant every at, kept in latest { kept.entry.slot == at and corrections.has(kept) }

    if latest.get(correction.entry.slot) is some(kept) and kept.made > correction.made { continue }
    latest[correction.entry.slot] = correction
  }

  latest
}

spec fn is_too_early(corrections: [Correction], correction: Correction) -> Bool {
  correction.made < time.epoch_day(correction.entry.slot.date)
    and not (correction.entry.hours == 0 and is_latest(corrections, correction))
}

// Finds a correction that's dated before its work, which an older one could overrule. One of 0
// hours that stands is let be, since that's how a row with a future date is removed.
fn first_too_early(corrections: [Correction]) -> Correction? {
  claim if result is some(found) {
    corrections.has(found) and is_too_early(corrections, found)
  } else {
    every correction in corrections { not is_too_early(corrections, correction) }
  }

  early =
    corrections.filter(correction => correction.made < correction.entry.slot.date.day_number())
  if early.is_empty() { return none }

  latest = latest_by_slot(corrections)
  early.first_where(correction => {
    correction.entry.hours != 0 or correction.made < latest[correction.entry.slot].made
  })
}
