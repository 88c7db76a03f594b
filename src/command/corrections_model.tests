// Draws timesheets and corrections with every kind of slip, and compares the whole report or
// refusal with a model of what corrections do. The model of dates and wages is in ../model.tests.
import random { Rng }
import ../helpers { sheets_with }
import ../main { report_on, small_program }
import ../sheets { Sheet }

// A row of the timesheet if `made` is 0, and otherwise a correction made on that day of March.
data DrawnRow { name: Text, date: Text, category: Text, hours: Int, made: Int }

fn DrawnRow.is_same_entry(self, other: DrawnRow) -> Bool {
  @name == other.name and @date == other.date and @category == other.category
}

fn DrawnRow.stands(self, rows: [DrawnRow]) -> Bool {
  not rows.any(other => other.is_same_entry(self) and other.made > @made)
}

fn DrawnRow.is_too_early(self, rows: [DrawnRow]) -> Bool {
  @made > 0 and "2026-03-0{@made}" < @date and not (@hours == 0 and @stands(rows))
}

// Draws the histories of a few entries, in a random order. Some have a wrong name, date or
// category, and those end at 0 hours, so that the true timesheet has no mistake in it. For the same
// reason, only an entry that's corrected may have several timesheet rows.
fn draw_rows(edit rng: Rng) -> List<DrawnRow> {
  var rows = List<DrawnRow>()
  for name in ["Ana", "Ben", "Anna"] {
    for date in ["2026-01-05", "2026-01-06", "2025-01-05", "2062-01-05"] {
      for category in ["wiring", "conduit", "wirng"] {
        is_listed = name != "Anna" and category != "wirng"
        if rng.below(if is_listed { 2 } else { 12 }) > 0 { continue }

        var history = List<DrawnRow>()
        for made in 0..4 {
          if rng.below(2) > 0 { continue }
          history.push(DrawnRow { name, date, category, hours: [0, 5, 12][rng.below(3)], made })
        }

        if history.size > 1 and history[0].made == 0 {
          for _ in 0..rng.below(4) {
            history.insert(0, DrawnRow { ..history[0], hours: [-5, 0, 5, 12][rng.below(4)] })
          }
        }

        is_possible = is_listed and date.starts_with("2026")
        if not is_possible and edit history.last() is some(last) { last.hours = 0 }
        rows.append(history)
      }
    }
  }

  rng.shuffle(edit rows)
  rows
}

// Returns the report or the complaint. Ben is on leave, and names are typed in capitals.
fn outcome(rows: [DrawnRow], only: Text?) -> Text {
  var records = small_program + [(Sheet.leave, "Ben,2026-01-06,2026-01-09")]
  for row in rows {
    cells = "{row.name},{row.date},{row.category},{row.hours}".upper_ascii()
    records.push(
      if row.made == 0 {
        (:timesheets, cells)
      } else {
        (:corrections, "{cells},2026-03-0{row.made}")
      }
    )
  }

  report_on(sheets_with(records), only) catch sheets.Problem(problem) { "{problem}" }
}

// Works out what `outcome` should be, without giving the program any corrections.
fn model_outcome(rows: [DrawnRow], only: Text?) -> Text {
  corrections = rows.filter(row => row.made > 0)
  if corrections.find_where(row => row.is_too_early(rows)) is some(at) {
    row = corrections[at]
    return "corrections.csv, line {at + 2}: corrected_on: 2026-03-0{row.made} is before the row's date, {row.date}"
  }

  var to_check = ""
  for at, row in corrections {
    history = rows.filter(other => other.is_same_entry(row))
    is_stray = row.hours == 0 and history.all(other => other.made >= row.made)
    is_addition = row.hours > 0 and history.all(other => 0 < other.made <= row.made)
    replaced = history.count(other => other.made == 0 and other.hours > 0)
    replaces_several = replaced > 1 and row.name != "Anna" and row.stands(rows)
    if not is_stray and not is_addition and not replaces_several { continue }

    line = at + 2
    if row.name == "Anna" {
      return "corrections.csv, line {line}: ANNA isn't in apprentices.csv"
    }

    if row.category == "wirng" and not replaces_several {
      return "corrections.csv, line {line}: WIRNG isn't in categories.csv"
    }

    if only is none or only == row.name {
      doubt = if is_stray {
        "has nothing to remove"
      } else if is_addition {
        "adds an entry that isn't on the timesheet"
      } else {
        "replaces {replaced} timesheet rows"
      }

      to_check.add("{row.name}'s correction on line {line} of corrections.csv {doubt}.\n")
    }
  }

  true_timesheet = rows
    .filter(row => row.stands(rows))
    .filter(row => row.hours > 0)
    .map(row => DrawnRow { ..row, made: 0 })
  right = outcome(true_timesheet, only)
  expect right.contains("Wages paid")
  has_heading = right.contains("\nTo check\n")
  if to_check.is_empty() or has_heading {
    right + to_check
  } else {
    "{right}\nTo check\n{to_check}"
  }
}

test "corrections give the true report, and just the doubtful ones are pointed out" (seed: u64) {
  var rng = random.new(seed)
  drawn = draw_rows(edit rng)

  // Most draws have a correction that's too early, whose refusal would hide all the rest.
  rows = each(drawn, drawn.filter(row => not row.is_too_early(drawn)))
  readers: List<Text?> = [none, "Ana", "Ben"]
  for only in readers { expect outcome(rows, only) == model_outcome(rows, only) }
}
