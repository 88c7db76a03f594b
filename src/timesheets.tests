import ./helpers { day, sheets_with }

fn read(timesheets: Str, corrections: Str) -> List<Text> {
  files = sheets_with([(:timesheets, timesheets), (:corrections, corrections)])
  read_timesheets(files, day("2026-04-03")).entries
    .map(entry => "{entry.slot.date} {entry.slot.category} {entry.hours}")
}

const two_days = "Ana,2026-01-05,wiring,8\nAna,2026-01-06,wiring,8"

test "a correction changes, removes or adds an entry" {
  expect read(two_days, "ANA,2026-01-06,Wiring,6,2026-03-01")
    == ["2026-01-05 wiring 8.00", "2026-01-06 wiring 6.00"]
  expect read(two_days, "Ana,2026-01-06,wiring,0,2026-03-01") == ["2026-01-05 wiring 8.00"]
  expect read(two_days, "Ana,2026-01-06,safety,1,2026-03-01")
    == ["2026-01-05 wiring 8.00", "2026-01-06 wiring 8.00", "2026-01-06 safety 1.00"]
}

test "a repeated row is left to be refused, unless a correction replaces both" {
  twice = "Ana,2026-01-05,wiring,8\nAna,2026-01-05,wiring,8"
  expect read(twice, "") == ["2026-01-05 wiring 8.00", "2026-01-05 wiring 8.00"]
  expect read(twice, "Ana,2026-01-05,wiring,8,2026-03-01") == ["2026-01-05 wiring 8.00"]
}

test "the latest correction stands, wherever it is in the file" {
  (early, late) = ("Ana,2026-01-05,wiring,0,2026-03-01", "Ana,2026-01-05,wiring,7,2026-03-02")
  expect read("Ana,2026-01-05,wiring,8", each("{early}\n{late}", "{late}\n{early}"))
    == ["2026-01-05 wiring 7.00"]
}

test "two corrections of an entry on one day are refused" {
  expect read(
    two_days,
    "Ana,2026-01-05,wiring,6,2026-03-01\nAna,2026-01-05,wiring,7,2026-03-01",
  ) fails sheets.Problem { place: Place { sheet: :corrections, line: 3 }, .. }
}

test "a correction made after today is refused, whatever its hours" {
  cells = "Ana,{each("2026-01-05", "2026-01-07")},wiring,{each("0", "2", "80")}"
  expect read(two_days, "{cells},2026-03-05\n{cells},2026-04-04") fails sheets.Problem {
    place: Place { sheet: :corrections, line: 3 },
    message: "corrected_on: 2026-04-04 is after today",
  }
}

test "a correction made today counts" {
  expect read(two_days, "Ana,2026-01-06,wiring,0,2026-04-03") == ["2026-01-05 wiring 8.00"]
}
