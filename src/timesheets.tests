import random
import ./helpers { day, sheets_with }
import ./sheets { Place }

fn read(timesheets: Str, corrections: Str) -> List<Text> {
  files = sheets_with([(:timesheets, timesheets), (:corrections, corrections)])
  read_timesheets(files, day("2026-04-03")).entries
    .map(entry => "{entry.slot.date} {entry.slot.category} {entry.hours}")
}

const two_days = "Ana,2026-01-05,wiring,8\nAna,2026-01-06,wiring,8"

test "a correction changes, removes or adds an entry" {
  expect read(two_days, "ANA,2026-01-06,Wiring,6,2026-03-01")
    == ["2026-01-05 wiring 8.00", "2026-01-06 wiring 6.00"]
  expect read(two_days, "Ana,2026-01-06,wiring,0,2026-03-01") == ["2026-01-05 wiring 8.00"]
  expect read(two_days, "Ana,2026-01-06,safety,1,2026-03-01")
    == ["2026-01-05 wiring 8.00", "2026-01-06 wiring 8.00", "2026-01-06 safety 1.00"]
}

test "a repeated row is left to be refused, unless a correction replaces both" {
  twice = "Ana,2026-01-05,wiring,8\nAna,2026-01-05,wiring,8"
  expect read(twice, "") == ["2026-01-05 wiring 8.00", "2026-01-05 wiring 8.00"]
  expect read(twice, "Ana,2026-01-05,wiring,8,2026-03-01") == ["2026-01-05 wiring 8.00"]
}

test "the latest correction stands, wherever it is in the file" {
  (early, late) = ("Ana,2026-01-05,wiring,0,2026-03-01", "Ana,2026-01-05,wiring,7,2026-03-02")
  expect read("Ana,2026-01-05,wiring,8", each("{early}\n{late}", "{late}\n{early}"))
    == ["2026-01-05 wiring 7.00"]
}

test "two corrections of an entry on one day are refused" {
  expect read(
    two_days,
    "Ana,2026-01-05,wiring,6,2026-03-01\nAna,2026-01-05,wiring,7,2026-03-01",
  ) fails sheets.Problem { place: Place { sheet: :corrections, line: 3 }, .. }
}

test "a correction made after today is refused, whatever its hours" {
  cells = "Ana,{each("2026-01-05", "2026-01-07")},wiring,{each("0", "2", "80")}"
  expect read(two_days, "{cells},2026-03-05\n{cells},2026-04-04") fails sheets.Problem {
    place: Place { sheet: :corrections, line: 3 },
    message: "corrected_on: 2026-04-04 is after today",
  }
}

test "a correction made today counts" {
  expect read(two_days, "Ana,2026-01-06,wiring,0,2026-04-03") == ["2026-01-05 wiring 8.00"]
}

fn refused_at(timesheets: Str, corrections: Str) -> Place? {
  _ = read(timesheets, corrections) catch problem { return problem.place }
  none
}

// Each correction is its hours and the day of March on which it was made, for work on March 5.
test "a correction made before its work is refused, unless it has 0 hours and stands" (seed: u64) {
  var rng = random.new(seed), days = [3, 4, 5, 6]
  rng.shuffle(edit days)
  history = days[..each(1..=3)].map(made => ([0, 0, 6, -6][rng.below(4)], made))
  corrections =
    history.map(((hours, made)) => "Ana,2026-03-05,wiring,{hours},2026-03-0{made}").join("\n")

  timesheet = each("Ana,2026-03-05,wiring,8", "")
  (true_hours, last) = history.max_by(((_, made)) => made) else panic("there's a correction")
  if history.find_where(((hours, made)) => made < 5 and (hours, made) != (0, last)) is some(at) {
    expect refused_at(timesheet, corrections) == Place { sheet: :corrections, line: at + 2 }
  } else if true_hours == 0 {
    expect read(timesheet, corrections) == []
  } else {
    expect read(timesheet, corrections) == ["2026-03-05 wiring {true_hours}.00"]
  }
}
