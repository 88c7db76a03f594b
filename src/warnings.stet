// Points out records that are accepted as they stand, but are likely to be a mistake.
import printf
import ./apprentice { Apprentice, Leave }
import ./doubts { Reason }
import ./progress { is_leave }
import ./units { Day, date_text }

// Returns the section that ends a report, which is empty if there's nothing to point out.
pub fn warnings(apprentices: [Apprentice]) -> Text {
  lines = leave_to_check(apprentices) + corrections_to_check(apprentices)
  if lines.is_empty() { return "" }
  "\nTo check\n{lines.map(line => printf.replace_control_chars(line)).join("\n")}\n"
}

// Leave whose end was never filled in would otherwise hold up every later raise unnoticed.
fn leave_to_check(apprentices: [Apprentice]) -> List<Text> {
  apprentices
    .flat_map(apprentice => worked_leave(apprentice))
    .sorted_by(found => found.line)
    .map(
      found => "{found.name} has work during the leave on line {found.line} of leave.csv, first on {date_text(found.first)}."
    )
}

// A row of leave.csv that has work in it, and the first day of that work.
data WorkedLeave { name: Text, line: Int, first: Day }

spec fn describes(found: WorkedLeave, apprentice: Apprentice, leave: Leave) -> Bool {
  found.name == apprentice.name
    and found.line == leave.line
    and is_leave([leave], found.first)
    and (any entry in apprentice.work { entry.day == found.first })
    and every entry in apprentice.work {
      if is_leave([leave], entry.day) { found.first <= entry.day }
    }
}

fn worked_leave(apprentice: Apprentice) -> List<WorkedLeave> {
  // No leave with work in it is missed, whatever other leave there is, and nothing else is found.
  claim every leave in apprentice.leave {
    if any entry in apprentice.work { is_leave([leave], entry.day) } {
      any found in result { describes(found, apprentice, leave) }
    }
  }

  claim every found in result {
    any leave in apprentice.leave { describes(found, apprentice, leave) }
  }

  days = apprentice.work.map(entry => entry.day)
  apprentice.leave.filter_map(leave => {
    first = try days.filter(day => leave.covers(day)).min()
    WorkedLeave { name: apprentice.name, line: leave.line, first }
  })
}

fn corrections_to_check(apprentices: [Apprentice]) -> List<Text> {
  var found = List<Warning>()
  for apprentice in apprentices {
    for doubt in apprentice.doubts {
      line = doubt.correction.entry.place.line
      text =
        "{apprentice.name}'s correction on line {line} of corrections.csv {wording(doubt.reason)}."
      found.push(Warning { line, text })
    }
  }

  found.sort_by_int(warning => warning.line)
  found.map(warning => warning.text)
}

// What to say about one line of a file.
data Warning { line: Int, text: Text }

fn wording(reason: Reason) -> Text {
  match reason {
    :nothing_to_remove => "has nothing to remove"
    :adds_an_entry => "adds an entry that isn't on the timesheet"
    :replaces_rows(count) => "replaces {count} timesheet rows"
  }
}
