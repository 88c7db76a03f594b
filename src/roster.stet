// Gathers each apprentice's records from the sheets, and refuses any that can't be right.
part roster_terms, proofs/roster

import csv
import time { Date }
import unicode
import ./apprentice { Apprentice, BackPay, Class, Leave, Paycheck, Work, have_same_records }
import ./corrections_file { Correction }
import ./doubts { Doubt }
import ./program { Category, Program, in_force }
import ./sheets { Place, Problem, Row, Sheet, Sheets }
import ./timesheets { Timesheets, cells_of, read_timesheets }
import ./timesheets_file { Entry, Slot }
import ./units { Amount, DailyHours, Day, Hours, Name, Rate, date_text, figure }

// The apprentices are keyed by `unicode.name_key`, and are in the order of apprentices.csv.
pub type Roster { pub readonly apprentices: Map<Text, Apprentice>, today: Day }

data ApprenticeRow is csv.Csv { apprentice: Name, start: Date, starting_rate: Rate? }
data ClassRow is csv.Csv { apprentice: Name, date: Date, hours: DailyHours }
data LeaveRow is csv.Csv { apprentice: Name, from: Date, to: Date? }
data PayRow is csv.Csv { apprentice: Name, from: Date, to: Date, amount: Amount }
data BackPayRow is csv.Csv { apprentice: Name, date: Date, amount: Amount }

fn apprentice_rows(files: Sheets) -> List<Row<ApprenticeRow>> {
  sheets.rows(files, :apprentices, optional: ["starting_rate"])
}

fn class_rows(files: Sheets) -> List<Row<ClassRow>> { sheets.rows(files, :classes) }
fn leave_rows(files: Sheets) -> List<Row<LeaveRow>> { sheets.rows(files, :leave) }
fn back_pay_rows(files: Sheets) -> List<Row<BackPayRow>> { sheets.rows(files, :back_pay) }

fn pay_rows(files: Sheets) -> List<Row<PayRow>> {
  claim if succeeds { is_permutation(result, sheets.rows<PayRow>(files, :pay)) }

  sheets.rows<PayRow>(files, :pay).sorted_by(row => row.value.from)
}

fn keys_of(categories: [Category]) -> List<Text> {
  // Work names its category by position, so a key that moved would give it another's cap.
  claim result.size == categories.size
  claim every at, category in categories { result[at] == unicode.name_key(category.name) }

  categories.map(category => unicode.name_key(category.name))
}

pub fn read_roster(files: Sheets, program: Program, today: Day) -> Roster {
  // Everyone has just the records that bear their name, each of them once, and no row is skipped.
  claim if succeeds { has_apprentices(result, apprentice_rows(files)) }
  claim if succeeds {
    has_work(result, read_timesheets(files, today).entries, keys_of(program.categories))
  }

  claim if succeeds {
    has_doubts(result, read_timesheets(files, today).doubts, keys_of(program.categories))
  }

  claim if succeeds { has_classes(result, class_rows(files)) }
  claim if succeeds { has_leave(result, leave_rows(files)) }
  claim if succeeds { has_paychecks(result, pay_rows(files)) }
  claim if succeeds { has_back_pay(result, back_pay_rows(files)) }

  // Everyone has a wage table in force from their first day.
  claim if succeeds {
    none_start_before(apprentice_rows(files), program.tables[0].effective)
  }

  claim if succeeds { none_start_below_scale(apprentice_rows(files), program) }

  var roster = Roster { apprentices: Map(), today }
  roster.add_apprentices(apprentice_rows(files), program)
  roster.add_timesheets(read_timesheets(files, today), keys_of(program.categories))

  // The work is complete here, and the other records leave it alone.
  prove has_work(roster, read_timesheets(files, today).entries, keys_of(program.categories))
  roster.add_other_records(files)
  roster
}

// These four stages are apart from `read_roster` so that each of the two proofs stays short.
fn Roster.add_other_records(edit self, files: Sheets) {
  proved require has_only_timesheets(self)
  claim if succeeds { kept_timesheets(old self, self) }
  claim if succeeds { has_classes(self, class_rows(files)) }
  claim if succeeds { has_leave(self, leave_rows(files)) }
  claim if succeeds { has_paychecks(self, pay_rows(files)) }
  claim if succeeds { has_back_pay(self, back_pay_rows(files)) }

  @add_classes(class_rows(files))
  @add_leave(leave_rows(files))
  @add_paychecks(pay_rows(files))
  @add_back_pay(back_pay_rows(files))
}

pub fn Roster.find(self, name: Str) -> read Apprentice? { @apprentices.get(unicode.name_key(name)) }

fn Roster.named(edit self, name: Str, place: Place) -> edit Apprentice fails Problem {
  @apprentices.get(unicode.name_key(name))
    else fail place.problem("{name} isn't in apprentices.csv")
}

// Returns the day of `date`, which has to be one from the apprentice's start through today.
fn day_so_far(date: Date, apprentice: Apprentice, today: Day, place: Place) -> Day {
  day = date.day_number()
  if day < apprentice.start {
    fail place.problem("{date} is before {apprentice.name} started")
  }

  if day > today { fail place.problem("{date} is after today") }
  day
}

fn Roster.add_apprentices(edit self, rows: [Row<ApprenticeRow>], program: Program) {
  require @apprentices.is_empty()
  claim @today == old @today
  claim if succeeds { has_apprentices(self, rows) and has_no_records(self) }
  claim if succeeds { none_start_before(rows, program.tables[0].effective) }
  claim if succeeds { none_start_below_scale(rows, program) }

  for row in rows {
    (name, start) = (row.value.apprentice, row.value.start.day_number())
    if @find(name) is not none { fail row.place.problem("{name} is listed twice") }
    if program.tables[0].effective is some(first) and start < first {
      fail row.place.problem("{name} starts before the first wage table, of {date_text(first)}")
    }

    (starting_rate, scale) = (row.value.starting_rate, program.table_on(start).steps[0].rate)
    if starting_rate is some(rate) and rate < scale {
      fail row.place.problem(
        "starting_rate: {figure(rate)} is below {figure(scale)}, the first step's rate on {name}'s start"
      )
    }

    @apprentices[unicode.name_key(name)] = Apprentice { name, start, starting_rate }
  }
}

// Mistyped removals come first, since the hours that one was meant to remove may be why other
// work is refused.
fn Roster.add_timesheets(edit self, take recorded: Timesheets, category_keys: [Text]) {
  claim succeeds
    == (removals_have_listed_names(old self, recorded.doubts, category_keys)
      and is_possible_timesheet(old self, recorded.entries, category_keys))
  claim if succeeds { gained_timesheets(old self, self, recorded, category_keys) }

  @refuse_mistyped_removals(recorded.doubts, category_keys)
  @add_work(recorded.entries, category_keys)
  @add_doubts(recorded.doubts)
}

// Refuses a correction that has nothing to remove and an unlisted name. Its date isn't checked.
// However wrong that is, the report only points the row out.
fn Roster.refuse_mistyped_removals(self, doubts: [Doubt], category_keys: [Text]) {
  claim succeeds == removals_have_listed_names(self, doubts, category_keys)

  for doubt in doubts {
    if doubt.reason is not :nothing_to_remove { continue }

    Correction { entry, apprentice, category, .. } = doubt.correction
    if @find(entry.slot.apprentice) is none {
      fail entry.place.problem("{apprentice} isn't in apprentices.csv")
    }

    if not category_keys.has(entry.slot.category) {
      fail entry.place.problem("{category} isn't in categories.csv")
    }
  }
}

fn Roster.add_work(edit self, entries: [Entry], category_keys: [Text]) {
  claim succeeds == is_possible_timesheet(old self, entries, category_keys)
  claim if succeeds { gained_work(old self, self, entries, category_keys) }

  today = @today
  var lines = Map<Slot, Int>(), daily_totals = Map<(Text, Day), Hours>()
  for done, entry in entries {
    invariant gained_work(old self, self, entries[..done], category_keys)
    invariant is_possible_timesheet(old self, entries[..done], category_keys)
    invariant every at: Slot { lines.has(at) == (times_in_slot(entries[..done], at) > 0) }
    invariant every name: Text, day: Day {
      (daily_totals.get((name, day)) else 0).units == hours_on(entries[..done], name, day)
    }

    (slot, place) = (entry.slot, entry.place)
    edit apprentice = @named(slot.apprentice, place)
    day = day_so_far(slot.date, apprentice, today, place)
    category = category_keys.find(slot.category)
      else fail place.problem("{slot.category} isn't in categories.csv")
    hours = DailyHours.of(entry.hours) else fail place.problem("hours: has to be from 0 to 24")

    // A repeated row could be more hours, the same hours or a correction, so don't guess.
    if lines.get(slot) is some(line) {
      fail place.problem("line {line} has the same apprentice, date and category")
    }

    lines[slot] = place.line

    edit total = daily_totals.get_or_insert((slot.apprentice, day), 0)
    total += hours
    if total > 24 {
      prove total.units == hours_on(entries[..done + 1], slot.apprentice, day)
      proof hours_only_add_up(entries, done + 1, slot.apprentice, day)
      fail place.problem("{apprentice.name} has more than 24 hours on {slot.date}")
    }

    apprentice.work.push(Work { day, category, hours })
  }
}

// A name that's still unlisted here isn't refused, since a correction of 0 hours removed its rows.
fn Roster.add_doubts(edit self, take doubts: List<Doubt>) {
  claim gained_doubts(old self, self, doubts)

  spec given = doubts
  for done, doubt in take doubts {
    invariant gained_doubts(old self, self, given[..done])

    key = unicode.name_key(doubt.correction.entry.slot.apprentice)
    if edit @apprentices.get(key) is some(apprentice) { apprentice.doubts.push(doubt) }
  }
}

fn Roster.add_classes(edit self, rows: [Row<ClassRow>]) {
  claim if succeeds { gained_classes(old self, self, rows) }

  today = @today
  var lines = Map<(Text, Day), Int>()
  for done, row in rows {
    invariant gained_classes(old self, self, rows[..done])

    edit apprentice = @named(row.value.apprentice, row.place)
    day = day_so_far(row.value.date, apprentice, today, row.place)
    if lines.get((apprentice.name, day)) is some(line) {
      fail row.place.problem("line {line} has the same apprentice and date")
    }

    lines[(apprentice.name, day)] = row.place.line
    apprentice.classes.push(Class { day, hours: row.value.hours })
  }
}

fn Roster.add_leave(edit self, rows: [Row<LeaveRow>]) {
  claim if succeeds { gained_leave(old self, self, rows) }

  for done, row in rows {
    invariant gained_leave(old self, self, rows[..done])

    LeaveRow { apprentice: name, from, to } = row.value
    if to is some(last) and last < from {
      fail row.place.problem("the leave ends before it begins")
    }

    edit apprentice = @named(name, row.place)

    // Such leave changes nothing, so a wrong year would let the real leave count as served.
    if to is some(last) and last.day_number() < apprentice.start {
      fail row.place.problem("the leave ends before {apprentice.name} started")
    }

    apprentice.leave.push(Leave {
      from: from.day_number(),
      to: to.map(last => last.day_number()),
      line: row.place.line,
    })
  }
}

fn Roster.add_paychecks(edit self, rows: [Row<PayRow>]) {
  claim if succeeds { gained_paychecks(old self, self, rows) }

  today = @today
  for done, row in rows {
    invariant gained_paychecks(old self, self, rows[..done])

    edit apprentice = @named(row.value.apprentice, row.place)
    from = row.value.from.day_number()
    to = day_so_far(row.value.to, apprentice, today, row.place)
    if to < from {
      fail row.place.problem("the pay period ends before it begins")
    }

    if row.value.amount < 0 { fail row.place.problem("amount: can't be negative") }
    if apprentice.paychecks.last() is some(previous) and from <= previous.to {
      fail row.place.problem("{row.value.from} is in another of {apprentice.name}'s pay periods")
    }

    apprentice.paychecks.push(Paycheck { from, to, amount: row.value.amount })
  }
}

// Back pay counts whatever its date. If a check that's dated next payday were left out, it would be
// owed again in the meantime.
fn Roster.add_back_pay(edit self, rows: [Row<BackPayRow>]) {
  claim if succeeds { gained_back_pay(old self, self, rows) }

  var lines = Map<(Text, BackPay), Int>()
  for done, row in rows {
    invariant gained_back_pay(old self, self, rows[..done])

    edit apprentice = @named(row.value.apprentice, row.place)
    payment = BackPay { day: row.value.date.day_number(), amount: row.value.amount }

    // A row that was pasted twice would hide pay that's still owed.
    if lines.get((apprentice.name, payment)) is some(line) {
      fail row.place.problem(
        "line {line} has the same apprentice, date and amount, so keep just one, or enter their sum if both were paid"
      )
    }

    lines[(apprentice.name, payment)] = row.place.line
    apprentice.back_pay.push(payment)
  }
}
