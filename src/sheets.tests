import random { Rng }
import time { Date }

data Visit is csv.Csv { name: Text, date: Date }

// Returns the records of a file, or none if it's refused.
fn read(text: Str) -> List<Visit>? {
  found = rows<Visit>(Map.of_pairs([(Sheet.classes, Text(text))]), :classes) catch _ { return none }
  found.map(row => row.value)
}

// The records, and their file's cells as they're written, beginning with the headings.
data Drawn { visits: List<Visit>, lines: List<List<Text>> }

// Draws a file with up to three extra columns in any order, and fills those from `notes`.
fn draw(edit rng: Rng, notes: [Str]) -> Drawn {
  var headings: List<Text> = ["name", "date"]
  for extra in 0..rng.below(4) { headings.push("note {extra}") }
  rng.shuffle(edit headings)

  visits = List.filled_by(rng.below(5), at => Visit {
    name: ["Ana", "Ben"][rng.below(2)],
    date: Date.of(2026, 1, at + 1) else panic("that's a date"),
  })

  lines = visits.map(visit => headings.map(heading => match heading {
    "name" => visit.name
    "date" => "{visit.date}"
    else => Text(notes[rng.below(notes.size)])
  }))

  Drawn { visits, lines: [headings] + lines }
}

fn Drawn.text(self, line_end: Str) -> Text {
  @lines.map(cells => cells.join(",") + line_end).join("")
}

// Quotes are likeliest to pair up within one column, as ditto marks do.
fn type_quotes(edit rng: Rng, edit lines: [List<Text>]) {
  column = rng.below(5)
  for edit cells in lines {
    for at in 0..cells.size {
      if rng.below(if at == column { 2 } else { 40 }) > 0 { continue }
      cells[at] = if rng.below(2) == 0 { "\"{cells[at]}" } else { "{cells[at]}\"" }
    }
  }
}

test "whatever quotes are typed in it, a file is read in full or refused" (seed: u64) {
  var rng = random.new(seed)
  for _ in 0..50 {
    var file = draw(edit rng, ["", "by check"])
    type_quotes(edit rng, edit file.lines[1..])
    if edit file.lines[0].get(rng.below(12)) is some(heading) { heading.insert(0, "\"") }
    if read(file.text(["\n", "\r\n"][rng.below(2)])) is some(found) { expect found == file.visits }
  }
}

test "quotes hide no row, whatever cells the rows lack and however the lines end" (seed: u64) {
  var rng = random.new(seed)
  for _ in 0..50 {
    var file = draw(edit rng, ["", "by check", "late, by check"])
    for edit cells in file.lines[1..] {
      if rng.below(2) == 0 { cells.truncate(2 + rng.below(3)) }
    }

    // A row of empty cells is no longer a record.
    if file.lines[1..].any(cells => cells.all(cell => cell.is_empty())) { continue }

    type_quotes(edit rng, edit file.lines[rng.below(2)..])
    var text = file.text(["\n", "\r\n", "\r"][rng.below(3)])
    for _ in 0..rng.below(3) { text.insert(rng.below(text.size), "\"") }
    if read(text) is some(found) {
      expect found.map(visit => visit.date) == file.visits.map(visit => visit.date)
    }
  }
}

test "whichever line break is missing, a file is read in full or refused" (seed: u64) {
  var rng = random.new(seed)
  file = draw(edit rng, ["", "by check"])
  text = file.text("\n")
  for at, byte in text.bytes {
    if byte != '\n' { continue }
    if read(text[..at] + text[at + 1..]) is some(found) { expect found == file.visits }
  }
}

test "an extra heading may say anything, unless a file's only record seems to be among them" {
  heading = each("note", "", "-", "W2", "Form 1099", "\"who, when, why\"")
  expect read("name,date,{heading}") == []
  expect read("name,date,{heading},2026,as of 2026-03-01\nAna,2026-01-05,,,")?.size == 1

  // The row that was added is refused even if its date is in the wrong form.
  expect read("name,date,{heading}Ana,{each("2026-01-05", "1/5/26", "5.1.2026", "46027")},") is none
}

test "a note as a spreadsheet saves it is ignored, with its commas and quotes" (seed: u64) {
  notes: [Str] = ["", "2026-03-13", `""""`, `"2"" pipe"`, `"a, b, c, d, e, f"`]

  var rng = random.new(seed)
  file = draw(edit rng, notes)
  expect read(file.text(each("\n", "\r\n"))) == file.visits
}

test "a note of several lines is refused, whatever commas are in or beside it" {
  notes = each("\"by check\nlate\",\"a, b, c, d\"", "\"paid, at last\nby check, number 1041\",")
  expect read("name,date,note,more\nAna,2026-01-05,{notes}") is none
}
