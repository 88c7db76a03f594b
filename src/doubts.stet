// Finds the corrections that may well be a mistake, for the report to list under "To check".
import ./corrections_file { Correction, Corrections, is_latest }
import ./timesheets_file { Entry, Slot }
import ./units { Day, Hours }

// The first two suggest a wrong date or category, which leaves the old hours to be paid. With the
// third, a row may have been added since the correction, and earns nothing.
pub type Reason = nothing_to_remove | adds_an_entry | replaces_rows(count: Int)

pub data Doubt { correction: Correction, reason: Reason }

pub spec fn has_row(entries: [Entry], at: Slot) -> Bool {
  any entry in entries { entry.slot == at }
}

pub spec fn rows_with_hours(entries: [Entry], at: Slot) -> Int {
  entries.count(entry => entry.slot == at and entry.hours > 0)
}

// Whether the doubt is about one of these corrections, and its reason is true of that one.
pub spec fn is_warranted(doubt: Doubt, entries: [Entry], corrections: [Correction]) -> Bool {
  correction = doubt.correction
  (at, hours) = (correction.entry.slot, correction.entry.hours)
  corrections.has(correction) and match doubt.reason {
    :nothing_to_remove =>
      hours == 0 and not has_row(entries, at) and is_earliest(corrections, correction)
    :adds_an_entry => hours > 0 and not has_row(entries, at) and is_latest(corrections, correction)
    :replaces_rows(count) =>
      count == rows_with_hours(entries, at) and count >= 2 and is_latest(corrections, correction)
  }
}

spec fn is_earliest(corrections: [Correction], correction: Correction) -> Bool {
  every other in corrections {
    if other.entry.slot == correction.entry.slot { correction.made <= other.made }
  }
}

// `entries` are the timesheet's rows before any correction, including those of 0 hours.
pub fn find_doubts(entries: [Entry], corrections: Corrections) -> List<Doubt> {
  claim every doubt: Doubt {
    result.has(doubt) == is_warranted(doubt, entries, corrections.all)
  }

  row_counts = count_replaced_rows(entries, corrections.latest)
  first_made = first_made_by_slot(corrections.all)
  corrections.all.filter_map(correction => {
    at = correction.entry.slot
    reason = try reason_to_doubt(
      correction.entry.hours,
      row_count: row_counts.get(at),
      is_first: first_made.get(at) == correction.made,
      stands: corrections.stands(correction),
    )
    Doubt { correction, reason }
  })
}

// `row_count` is none if the correction's slot has no timesheet row, not even one of 0 hours.
fn reason_to_doubt(hours: Hours, row_count: Int?, is_first: Bool, stands: Bool) -> Reason? {
  match row_count {
    none if hours == 0 and is_first => :nothing_to_remove
    none if hours > 0 and stands => :adds_an_entry
    some(count) if count >= 2 and stands => :replaces_rows(count)
    else => none
  }
}

// For each corrected slot that has timesheet rows, counts those that have hours.
fn count_replaced_rows(entries: [Entry], latest: Map<Slot, Correction>) -> Map<Slot, Int> {
  claim are_counted(result, entries, latest)

  var counts = Map<Slot, Int>()
  for done, entry in entries {
    invariant are_counted(counts, entries[..done], latest)

    if latest.has(entry.slot) { counts.get_or_insert(entry.slot, 0) += Int(entry.hours > 0) }
  }

  counts
}

spec fn are_counted(
  counts: Map<Slot, Int>,
  entries: [Entry],
  latest: Map<Slot, Correction>,
) -> Bool {
  every at, _ in latest {
    counts.has(at) == has_row(entries, at)
      and (counts.get(at) else 0) == rows_with_hours(entries, at)
  }
}

fn first_made_by_slot(corrections: [Correction]) -> Map<Slot, Day> {
  claim every correction in corrections {
    (result.get(correction.entry.slot) == correction.made) == is_earliest(corrections, correction)
  }

  var first_made = Map<Slot, Day>()
  for done, correction in corrections {
    invariant every earlier in corrections[..done] {
      first_made.get(earlier.entry.slot) is some(first) and first <= earlier.made
    }

    invariant every at, first in first_made {
      any other in corrections { other.entry.slot == at and other.made == first }
    }

    if first_made.get(correction.entry.slot) is some(made) and made < correction.made { continue }
    first_made[correction.entry.slot] = correction.made
  }

  first_made
}
