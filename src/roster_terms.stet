// The terms that the roster's claims use. None of this is built.
part of roster

// Whether a row with this name belongs to the apprentice who's listed under `key`.
spec fn is_for(name: Str, key: Text) -> Bool { unicode.name_key(name) == key }

// Whether `after` has the same apprentices as `before`, and each has changed as `is_change` says.
spec fn has_each_changed(
  before: Roster,
  after: Roster,
  is_change: fn(Text, Apprentice, Apprentice) -> Bool,
) -> Bool {
  after.today == before.today
    and (every key: Text { after.apprentices.has(key) == before.apprentices.has(key) })
    and every key, was in before.apprentices {
      after.apprentices.get(key) is some(now) and is_change(key, was, now)
    }
}

spec fn is_entry_of(at: Slot, hours: Hours, key: Text, work: Work, category_keys: [Text]) -> Bool {
  is_for(at.apprentice, key)
    and time.epoch_day(at.date) == work.day
    and category_keys.find(at.category) == work.category
    and hours == work.hours
}

spec fn times_entered(entries: [Entry], key: Text, work: Work, category_keys: [Text]) -> Int {
  entries.count(entry => is_entry_of(entry.slot, entry.hours, key, work, category_keys))
}

// Whether each entry has been added once to its apprentice's work, and nothing else has changed.
spec fn gained_work(
  before: Roster,
  after: Roster,
  entries: [Entry],
  category_keys: [Text],
) -> Bool {
  has_each_changed(before, after, (key, was, now) => {
    now == Apprentice { ..was, work: now.work } and every work: Work {
      now.work.count_of(work)
        == was.work.count_of(work) + times_entered(entries, key, work, category_keys)
    }
  })
}

spec fn times_in_slot(entries: [Entry], at: Slot) -> Int {
  entries.count(entry => entry.slot == at)
}

// In hundredths of an hour.
spec fn hours_on(entries: [Entry], name: Text, day: Int) -> Int {
  entries.sum(entry => if entry.slot.apprentice == name and time.epoch_day(entry.slot.date) == day {
    entry.hours.units
  } else {
    0
  })
}

spec fn is_possible_entry(roster: Roster, at: Slot, hours: Hours, category_keys: [Text]) -> Bool {
  roster.find(at.apprentice) is some(owner)
    and owner.start <= time.epoch_day(at.date) <= roster.today
    and category_keys.has(at.category)
    and 0 <= hours <= 24
}

spec fn is_possible_timesheet(roster: Roster, entries: [Entry], category_keys: [Text]) -> Bool {
  (every entry in entries {
    is_possible_entry(roster, entry.slot, entry.hours, category_keys)
  })
    and (every at: Slot { times_in_slot(entries, at) <= 1 })
    and every name: Text, day: Day { hours_on(entries, name, day) <= 2400 }
}
