// Applies the corrections to the timesheets. That happens before any entry is checked or counted,
// so the rest of the program never sees what a correction replaced.
part proofs/timesheets

import ./corrections_file { Correction, Corrections, is_latest, read_corrections }
import ./doubts { Doubt, find_doubts, has_row, is_warranted, rows_with_hours }
import ./sheets { Sheets }
import ./timesheets_file { Entry, Slot, read_entries }
import ./units { Day, Hours }

// An entry of no hours is the same as no entry, so those are left out of `entries`.
pub data Timesheets { entries: List<Entry>, doubts: List<Doubt> }

pub spec fn times_listed(entries: [Entry], at: Slot, hours: Hours) -> Int {
  entries.count(entry => entry.slot == at and entry.hours == hours)
}

// Whether `right` is what the timesheet should have said all along, in any order. A slot that was
// corrected is there once, with its latest hours, and any other is there just as often as it was.
pub spec fn is_true_timesheet(right: [Entry], entries: [Entry], corrections: [Correction]) -> Bool {
  every at: Slot, hours: Hours {
    hours == 0
      or times_listed(right, at, hours)
        == if is_corrected(corrections, at) {
          Int(is_corrected_to(corrections, at, hours))
        } else {
          times_listed(entries, at, hours)
        }
  }
}

pub fn read_timesheets(files: Sheets, today: Day) -> Timesheets {
  claim if succeeds {
    is_true_timesheet(result.entries, read_entries(files), read_corrections(files, today).all)
      and every entry in result.entries { entry.hours != 0 }
  }

  claim if succeeds {
    every doubt: Doubt {
      result.doubts.has(doubt)
        == is_warranted(doubt, read_entries(files), read_corrections(files, today).all)
    }
  }

  // No hours are paid unnoticed with no timesheet row behind them.
  claim if succeeds {
    every entry: Entry {
      (any doubt in result.doubts {
        doubt.reason is :adds_an_entry and doubt.correction.entry == entry
      })
        == (result.entries.has(entry)
          and entry.hours > 0
          and not has_row(read_entries(files), entry.slot))
    }
  }

  // Where a slot has several rows with hours, none of them is dropped unnoticed.
  claim if succeeds {
    every row in read_entries(files) {
      if row.hours > 0 and rows_with_hours(read_entries(files), row.slot) >= 2 {
        result.entries.has(row) or any doubt in result.doubts {
          doubt.reason is :replaces_rows(_) and doubt.correction.entry.slot == row.slot
        }
      }
    }
  }

  entries = read_entries(files)
  corrections = read_corrections(files, today)

  // This is first so that `entries` can be freed as soon as they've been corrected.
  doubts = find_doubts(entries, corrections)
  proof doubts_about_the_latest_are_found(doubts, entries, corrections.all)
  Timesheets { entries: corrected(entries, corrections).filter(entry => entry.hours != 0), doubts }
}

spec fn is_corrected(corrections: [Correction], at: Slot) -> Bool {
  any correction in corrections { correction.entry.slot == at }
}

spec fn is_corrected_to(corrections: [Correction], at: Slot, hours: Hours) -> Bool {
  any correction in corrections {
    correction.entry.slot == at
      and correction.entry.hours == hours
      and is_latest(corrections, correction)
  }
}

fn corrected(entries: [Entry], corrections: Corrections) -> List<Entry> {
  // An entry that nobody corrected is kept, and a slot that was corrected has its latest
  // correction.
  claim every entry in entries {
    is_corrected(corrections.all, entry.slot) or result.has(entry)
  }

  claim every correction in corrections.all {
    any entry in result { entry.slot == correction.entry.slot }
  }

  claim every entry in result {
    if is_corrected(corrections.all, entry.slot) {
      any correction in corrections.all {
        correction.entry == entry and is_latest(corrections.all, correction)
      }
    } else {
      entries.has(entry)
    }
  }

  // Nothing is doubled, and a repeated row isn't merged, since that would be a guess.
  claim every at: Slot {
    result.count(entry => entry.slot == at)
      == if is_corrected(corrections.all, at) {
        1
      } else {
        entries.count(entry => entry.slot == at)
      }
  }

  claim is_true_timesheet(result, entries, corrections.all)

  latest = corrections.latest
  proof each_slot_is_replaced_once(entries, latest)
  entries.filter(entry => not latest.has(entry.slot))
    + latest.map((_, correction) => correction.entry)
}
