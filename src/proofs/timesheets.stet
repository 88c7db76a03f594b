// Counts what's in each slot once the latest corrections have replaced the entries.
part of timesheets

spec fn replaced(entries: [Entry], latest: Map<Slot, Correction>) -> [Entry] {
  entries.filter(entry => not latest.has(entry.slot))
    + latest.values().map(correction => correction.entry)
}

proof fn each_slot_is_replaced_once(entries: [Entry], latest: Map<Slot, Correction>) {
  require every at, correction in latest { correction.entry.slot == at }

  claim every at: Slot {
    replaced(entries, latest).count(entry => entry.slot == at)
      == if latest.has(at) { 1 } else { entries.count(entry => entry.slot == at) }
  } by {
    count_in_slot(entries, latest, at, entry => entry.slot == at)
  }

  claim every at: Slot, hours: Hours {
    times_listed(replaced(entries, latest), at, hours)
      == if latest.get(at) is some(correction) {
        Int(correction.entry.hours == hours)
      } else {
        times_listed(entries, at, hours)
      }
  } by {
    count_in_slot(entries, latest, at, entry => entry.slot == at and entry.hours == hours)
  }
}

proof fn count_in_slot(
  entries: [Entry],
  latest: Map<Slot, Correction>,
  at: Slot,
  is_counted: fn(Entry) -> Bool,
) {
  require every key, correction in latest { correction.entry.slot == key }
  require every entry: Entry { not is_counted(entry) or entry.slot == at }

  claim replaced(entries, latest).count(is_counted)
    == if latest.get(at) is some(correction) {
      Int(is_counted(correction.entry))
    } else {
      entries.count(is_counted)
    }

  kept = entries.filter(entry => not latest.has(entry.slot))
  added = latest.values().map(correction => correction.entry)
  prove kept.count(is_counted) == if latest.has(at) { 0 } else { entries.count(is_counted) }
  pairs = latest.entry_list()
  prove added.count(is_counted) == pairs.count(pair => is_counted(pair.value.entry))
  if pairs.find_where(pair => pair.key == at) is some(found) {
    prove latest.get(at) == pairs[found].value
    count_differs_at(pairs, found, pair => is_counted(pair.value.entry), _ => false)
  } else {
    prove not latest.has(at)
    prove every pair in pairs { not is_counted(pair.value.entry) }
  }
}

// Names the doubt that points out a correction which adds an entry or replaces several rows.
proof fn doubts_about_the_latest_are_found(
  found: [Doubt],
  entries: [Entry],
  corrections: [Correction],
) {
  require every doubt: Doubt {
    found.has(doubt) == is_warranted(doubt, entries, corrections)
  }

  claim every correction in corrections {
    if is_latest(corrections, correction)
        and correction.entry.hours > 0
        and not has_row(entries, correction.entry.slot) {
      found.has(Doubt { correction, reason: :adds_an_entry })
    }
  }

  claim every correction in corrections {
    count = rows_with_hours(entries, correction.entry.slot)
    if is_latest(corrections, correction) and 2 <= count <= Int.max_value() {
      found.has(Doubt { correction, reason: :replaces_rows(count) })
    }
  }

  claim every doubt in found { is_warranted(doubt, entries, corrections) }
}

// The entries without their places, which are only for messages.
pub spec fn cells_of(entries: [Entry]) -> [(Slot, Hours)] {
  entries.map(entry => (entry.slot, entry.hours))
}

// A timesheet that needs no corrections is read as the one that has them is, except for its order.
pub proof fn true_timesheets_agree(
  one: [Entry],
  other: [Entry],
  right: [Entry],
  entries: [Entry],
  corrections: [Correction],
) {
  require is_true_timesheet(right, entries, corrections)
  require is_true_timesheet(one, entries, corrections), is_true_timesheet(other, right, [])
  require every entry in one + other { entry.hours != 0 }

  claim is_permutation(cells_of(one), cells_of(other))

  prove every cells in cells_of(one) + cells_of(other) {
    cells_of(one).count_of(cells) == cells_of(other).count_of(cells)
  } by {
    // Each side's count is the one that `is_true_timesheet` speaks of.
    prove cells_of(one).count_of(cells) == times_listed(one, cells.0, cells.1)
    prove cells_of(other).count_of(cells) == times_listed(other, cells.0, cells.1)
  }
}
