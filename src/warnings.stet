// Points out records that are accepted as they stand, but are likely to be a mistake.
import printf
import ./apprentice { Apprentice }
import ./progress
import ./units { date_text }

// Returns the section that ends a report, which is empty if there's nothing to point out.
pub fn warnings(apprentices: [Apprentice]) -> Text {
  lines = apprentices.filter_map(apprentice => work_on_leave(apprentice))
    + corrections_to_check(apprentices)
  if lines.is_empty() { return "" }
  "\nTo check\n{lines.map(line => printf.replace_control_chars(line)).join("\n")}\n"
}

// Leave whose end was never filled in would otherwise hold up every later raise unnoticed.
fn work_on_leave(apprentice: Apprentice) -> Text? {
  days = apprentice.work.map(entry => entry.day)
  first = try days.filter(day => progress.is_on_leave(apprentice.leave, day)).min()
  "{apprentice.name} has work during leave, first on {date_text(first)}."
}

// If a correction has the wrong date, the hours that it was meant to remove or replace are still
// paid.
fn corrections_to_check(apprentices: [Apprentice]) -> List<Text> {
  var doubts = List<(Int, Text, Str)>()
  for apprentice in apprentices {
    for line in apprentice.stray_lines {
      doubts.push((line, apprentice.name, "has nothing to remove"))
    }

    for line in apprentice.addition_lines {
      doubts.push((line, apprentice.name, "adds an entry that isn't on the timesheet"))
    }
  }

  doubts.sorted()
    .map(((line, name, doubt)) => "{name}'s correction on line {line} of corrections.csv {doubt}.")
}
