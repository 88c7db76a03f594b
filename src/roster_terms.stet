// The terms that the roster's claims use. None of this is built.
//
// For each kind of record, `gained_…` says that a stage added its rows to their apprentices and
// changed nothing else, and `has_…` says that the finished roster holds just those rows.
part of roster

// Whether a row with this name belongs to the apprentice who's listed under `key`.
spec fn is_for(name: Str, key: Text) -> Bool { unicode.name_key(name) == key }

spec fn is_listed(roster: Roster, name: Str) -> Bool {
  roster.apprentices.has(unicode.name_key(name))
}

// Whether `after` has the same apprentices as `before`, and each has changed as `is_change` says.
spec fn has_each_changed(
  before: Roster,
  after: Roster,
  is_change: fn(Text, Apprentice, Apprentice) -> Bool,
) -> Bool {
  after.today == before.today and every key: Text {
    if before.apprentices.get(key) is some(was) {
      after.apprentices.get(key) is some(now) and is_change(key, was, now)
    } else {
      after.apprentices.get(key) is none
    }
  }
}

spec fn is_entry_of(at: Slot, hours: Hours, key: Text, work: Work, category_keys: [Text]) -> Bool {
  is_for(at.apprentice, key)
    and time.epoch_day(at.date) == work.day
    and category_keys.find(at.category) == work.category
    and hours == work.hours
}

spec fn times_entered(entries: [Entry], key: Text, work: Work, category_keys: [Text]) -> Int {
  entries.count(entry => is_entry_of(entry.slot, entry.hours, key, work, category_keys))
}

spec fn gained_work(
  before: Roster,
  after: Roster,
  entries: [Entry],
  category_keys: [Text],
) -> Bool {
  has_each_changed(before, after, (key, was, now) => {
    now == Apprentice { ..was, work: now.work } and every work: Work {
      now.work.count_of(work)
        == was.work.count_of(work) + times_entered(entries, key, work, category_keys)
    }
  })
}

spec fn times_in_slot(entries: [Entry], at: Slot) -> Int {
  entries.count(entry => entry.slot == at)
}

// In hundredths of an hour.
spec fn hours_on(entries: [Entry], name: Text, day: Int) -> Int {
  entries.sum(entry => if entry.slot.apprentice == name and time.epoch_day(entry.slot.date) == day {
    entry.hours.units
  } else {
    0
  })
}

spec fn is_possible_entry(roster: Roster, at: Slot, hours: Hours, category_keys: [Text]) -> Bool {
  roster.find(at.apprentice) is some(owner)
    and owner.start <= time.epoch_day(at.date) <= roster.today
    and category_keys.has(at.category)
    and 0 <= hours <= 24
}

// Whether every entry could be right, none is repeated and no day has more than 24 hours.
spec fn is_possible_timesheet(roster: Roster, entries: [Entry], category_keys: [Text]) -> Bool {
  (every entry in entries {
    is_possible_entry(roster, entry.slot, entry.hours, category_keys)
  })
    and (every at: Slot { times_in_slot(entries, at) <= 1 })
    and every name: Text, day: Day { hours_on(entries, name, day) <= 2400 }
}

// Whether the roster has everyone in these rows, as they were typed, and nobody else.
spec fn has_apprentices(roster: Roster, rows: [Row<ApprenticeRow>]) -> Bool {
  (every row in rows {
    roster.find(row.value.apprentice) is some(found)
      and found.name == row.value.apprentice
      and found.start == time.epoch_day(row.value.start)
      and found.starting_rate == row.value.starting_rate
  })
    and every key, _ in roster.apprentices {
      any row in rows { is_for(row.value.apprentice, key) }
    }
}

spec fn none_start_before(rows: [Row<ApprenticeRow>], earliest: Day?) -> Bool {
  every row in rows {
    earliest is not some(first) or first <= time.epoch_day(row.value.start)
  }
}

spec fn none_start_below_scale(rows: [Row<ApprenticeRow>], program: Program) -> Bool {
  every row in rows {
    row.value.starting_rate is not some(rate)
      or in_force(program, time.epoch_day(row.value.start)).steps[0].rate <= rate
  }
}

spec fn has_no_records(roster: Roster) -> Bool {
  every _, listed in roster.apprentices {
    listed
      == Apprentice { name: listed.name, start: listed.start, starting_rate: listed.starting_rate }
  }
}

// Whether each correction with nothing to remove has a listed apprentice and category.
spec fn removals_have_listed_names(roster: Roster, doubts: [Doubt], category_keys: [Text]) -> Bool {
  every doubt in doubts {
    at = doubt.correction.entry.slot
    if doubt.reason is :nothing_to_remove {
      is_listed(roster, at.apprentice) and category_keys.has(at.category)
    }
  }
}

spec fn doubts_of(doubts: [Doubt], key: Text) -> [Doubt] {
  doubts.filter(doubt => is_for(doubt.correction.entry.slot.apprentice, key))
}

spec fn gained_doubts(before: Roster, after: Roster, doubts: [Doubt]) -> Bool {
  has_each_changed(before, after, (key, was, now) => {
    now == Apprentice { ..was, doubts: now.doubts }
      and now.doubts == was.doubts + doubts_of(doubts, key)
  })
}

spec fn has_doubts(roster: Roster, doubts: [Doubt], category_keys: [Text]) -> Bool {
  removals_have_listed_names(roster, doubts, category_keys)
    and every key, listed in roster.apprentices { listed.doubts == doubts_of(doubts, key) }
}

spec fn gained_timesheets(
  before: Roster,
  after: Roster,
  recorded: Timesheets,
  category_keys: [Text],
) -> Bool {
  has_each_changed(before, after, (key, was, now) => {
    now == Apprentice { ..was, work: now.work, doubts: now.doubts }
      and now.doubts == was.doubts + doubts_of(recorded.doubts, key)
      and every work: Work {
        now.work.count_of(work)
          == was.work.count_of(work) + times_entered(recorded.entries, key, work, category_keys)
      }
  })
}

spec fn has_work(roster: Roster, entries: [Entry], category_keys: [Text]) -> Bool {
  is_possible_timesheet(roster, entries, category_keys)
    and every key, listed in roster.apprentices {
      every work: Work {
        listed.work.count_of(work) == times_entered(entries, key, work, category_keys)
      }
    }
}

spec fn has_only_timesheets(roster: Roster) -> Bool {
  every _, listed in roster.apprentices {
    listed.classes.is_empty()
      and listed.leave.is_empty()
      and listed.paychecks.is_empty()
      and listed.back_pay.is_empty()
  }
}

spec fn kept_timesheets(before: Roster, after: Roster) -> Bool {
  has_each_changed(before, after, (_, was, now) => {
    now.name == was.name
      and now.start == was.start
      and now.starting_rate == was.starting_rate
      and now.work == was.work
      and now.doubts == was.doubts
  })
}

spec fn classes_of(rows: [Row<ClassRow>], key: Text) -> [Class] {
  rows
    .filter(row => is_for(row.value.apprentice, key))
    .map(row => Class { day: row.value.date.day_number(), hours: row.value.hours })
}

spec fn gained_classes(before: Roster, after: Roster, rows: [Row<ClassRow>]) -> Bool {
  (every row in rows { is_listed(before, row.value.apprentice) })
    and has_each_changed(before, after, (key, was, now) => {
      now == Apprentice { ..was, classes: now.classes }
        and now.classes == was.classes + classes_of(rows, key)
    })
}

spec fn has_classes(roster: Roster, rows: [Row<ClassRow>]) -> Bool {
  (every row in rows { is_listed(roster, row.value.apprentice) })
    and every key, listed in roster.apprentices { listed.classes == classes_of(rows, key) }
}

spec fn leave_of(rows: [Row<LeaveRow>], key: Text) -> [Leave] {
  rows.filter(row => is_for(row.value.apprentice, key)).map(row => Leave {
    from: row.value.from.day_number(),
    to: row.value.to?.day_number(),
    line: row.place.line,
  })
}

spec fn gained_leave(before: Roster, after: Roster, rows: [Row<LeaveRow>]) -> Bool {
  (every row in rows { is_listed(before, row.value.apprentice) })
    and has_each_changed(before, after, (key, was, now) => {
      now == Apprentice { ..was, leave: now.leave } and now.leave == was.leave + leave_of(rows, key)
    })
}

spec fn has_leave(roster: Roster, rows: [Row<LeaveRow>]) -> Bool {
  (every row in rows { is_listed(roster, row.value.apprentice) })
    and every key, listed in roster.apprentices { listed.leave == leave_of(rows, key) }
}

// These are tuples, since a row may end before it begins and a Paycheck can't.
spec fn as_cells(paychecks: [Paycheck]) -> [(Day, Day, Amount)] {
  paychecks.map(paycheck => (paycheck.from, paycheck.to, paycheck.amount))
}

spec fn paychecks_of(rows: [Row<PayRow>], key: Text) -> [(Day, Day, Amount)] {
  rows
    .filter(row => is_for(row.value.apprentice, key))
    .map(row => (row.value.from.day_number(), row.value.to.day_number(), row.value.amount))
}

spec fn gained_paychecks(before: Roster, after: Roster, rows: [Row<PayRow>]) -> Bool {
  (every row in rows { is_listed(before, row.value.apprentice) })
    and has_each_changed(before, after, (key, was, now) => {
      now == Apprentice { ..was, paychecks: now.paychecks }
        and as_cells(now.paychecks) == as_cells(was.paychecks) + paychecks_of(rows, key)
    })
}

spec fn has_paychecks(roster: Roster, rows: [Row<PayRow>]) -> Bool {
  (every row in rows { is_listed(roster, row.value.apprentice) })
    and every key, listed in roster.apprentices {
      as_cells(listed.paychecks) == paychecks_of(rows, key)
    }
}

spec fn back_pay_of(rows: [Row<BackPayRow>], key: Text) -> [BackPay] {
  rows
    .filter(row => is_for(row.value.apprentice, key))
    .map(row => BackPay { day: row.value.date.day_number(), amount: row.value.amount })
}

spec fn gained_back_pay(before: Roster, after: Roster, rows: [Row<BackPayRow>]) -> Bool {
  (every row in rows { is_listed(before, row.value.apprentice) })
    and has_each_changed(before, after, (key, was, now) => {
      now == Apprentice { ..was, back_pay: now.back_pay }
        and now.back_pay == was.back_pay + back_pay_of(rows, key)
    })
}

spec fn has_back_pay(roster: Roster, rows: [Row<BackPayRow>]) -> Bool {
  (every row in rows { is_listed(roster, row.value.apprentice) })
    and every key, listed in roster.apprentices { listed.back_pay == back_pay_of(rows, key) }
}
