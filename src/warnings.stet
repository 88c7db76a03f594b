// Points out records that are accepted as they stand, but are likely to be a mistake.
import printf
import ./apprentice { Apprentice }
import ./progress
import ./units { date_text }

// Returns the section that ends a report, which is empty if there's nothing to point out.
pub fn warnings(apprentices: [Apprentice]) -> Text {
  lines =
    apprentices.filter_map(apprentice => work_on_leave(apprentice)) + stray_corrections(apprentices)
  if lines.is_empty() { return "" }
  "\nTo check\n{lines.map(line => printf.replace_control_chars(line)).join("\n")}\n"
}

// Leave whose end was never filled in would otherwise hold up every later raise unnoticed.
fn work_on_leave(apprentice: Apprentice) -> Text? {
  days = apprentice.work.map(entry => entry.day)
  first = try days.filter(day => progress.is_on_leave(apprentice.leave, day)).min()
  "{apprentice.name} has work during leave, first on {date_text(first)}."
}

// If such a correction has the wrong date, the hours that it was meant to remove are still paid.
fn stray_corrections(apprentices: [Apprentice]) -> List<Text> {
  strays =
    apprentices.flat_map(apprentice => apprentice.stray_lines.map(line => (line, apprentice.name)))
  strays.sorted().map(
    ((line, name)) => "{name}'s correction on line {line} of corrections.csv has nothing to remove."
  )
}
