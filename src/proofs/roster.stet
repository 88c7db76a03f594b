// Lemmas about the roster: one for its own claims, and those that proofs/corrections.stet needs.
part of roster

proof fn hours_only_add_up(entries: [Entry], done: Int, name: Text, day: Int) {
  require 0 <= done <= entries.size

  claim if every entry in entries { entry.hours >= 0 } {
    hours_on(entries[..done], name, day) <= hours_on(entries, name, day)
  }
}

pub spec fn differ_only_in_work(one: Sheets, other: Sheets) -> Bool {
  every sheet: Sheet {
    sheet is :timesheets | :corrections or one.get(sheet) == other.get(sheet)
  }
}

pub spec fn have_same_people(one: Roster, other: Roster) -> Bool {
  every key: Text {
    if one.apprentices.get(key) is some(listed) {
      other.apprentices.get(key) is some(twin) and have_same_records(listed, twin)
    } else {
      other.apprentices.get(key) is none
    }
  }
}

pub proof fn same_entries_give_same_records(
  faulty: Sheets,
  right: Sheets,
  program: Program,
  today: Day,
) {
  require differ_only_in_work(faulty, right)
  require read_roster(faulty, program, today) returns _,
    read_roster(right, program, today) returns _
  require is_permutation(
    cells_of(read_timesheets(faulty, today).entries),
    cells_of(read_timesheets(right, today).entries),
  )

  claim have_same_people(read_roster(faulty, program, today), read_roster(right, program, today))

  one = read_roster(faulty, program, today)
  other = read_roster(right, program, today)
  same_other_rows(faulty, right)
  prove apprentice_rows(faulty) == apprentice_rows(right)
  prove class_rows(faulty) == class_rows(right)
  prove leave_rows(faulty) == leave_rows(right)
  prove pay_rows(faulty) == pay_rows(right)
  prove back_pay_rows(faulty) == back_pay_rows(right)

  prove every key, listed in one.apprentices {
    other.apprentices.get(key) is some(twin) and is_permutation(listed.work, twin.work)
  } by {
    same_work(
      one,
      other,
      read_timesheets(faulty, today).entries,
      read_timesheets(right, today).entries,
      keys_of(program.categories),
      key,
    )
  }

  prove every key, listed in one.apprentices {
    other.apprentices.get(key) is some(twin) and listed.paychecks == twin.paychecks
  } by {
    same_paychecks(listed.paychecks, other.apprentices[key].paychecks)
  }
}

proof fn same_other_rows(one: Sheets, other: Sheets) {
  require differ_only_in_work(one, other)
  claim if apprentice_rows(one) returns rows { apprentice_rows(other) == rows }
  claim if class_rows(one) returns rows { class_rows(other) == rows }
  claim if leave_rows(one) returns rows { leave_rows(other) == rows }
  claim if pay_rows(one) returns rows { pay_rows(other) == rows }
  claim if back_pay_rows(one) returns rows { back_pay_rows(other) == rows }
}

proof fn same_paychecks(one: [Paycheck], other: [Paycheck]) {
  require as_cells(one) == as_cells(other)
  claim one == other
}

proof fn same_work(
  one: Roster,
  other: Roster,
  ones: [Entry],
  others: [Entry],
  category_keys: [Text],
  key: Text,
) {
  require has_work(one, ones, category_keys), has_work(other, others, category_keys)
  require is_permutation(cells_of(ones), cells_of(others))
  require one.apprentices.has(key), other.apprentices.has(key)
  claim is_permutation(one.apprentices[key].work, other.apprentices[key].work)

  prove every work: Work {
    times_entered(ones, key, work, category_keys) == times_entered(others, key, work, category_keys)
  } by {
    prove times_entered(ones, key, work, category_keys)
      == cells_of(ones).count(cells => is_entry_of(cells.0, cells.1, key, work, category_keys))
  }
}
