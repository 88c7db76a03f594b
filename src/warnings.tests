// Compares the lines about work during leave with the day-by-day model.
import ./drawn { draw }
import ./model { Person, date, last_day }

// `rows` are those of leave.csv, which may be for others than `people`.
fn model_lines(people: [Person], rows: [Text]) -> List<Text> {
  var lines = List<Text>()
  for at, row in rows {
    for person in people {
      (from, to) =
        person.leave.first_where(period => model.leave_row(person, period) == row) else continue
      for day in from..=min(to else last_day, last_day) {
        if person.work[day].sum() == 0 { continue }
        lines.push(
          "{person.name} has work during the leave on line {at + 2} of leave.csv, first on {date(day)}."
        )
        break
      }
    }
  }

  lines
}

fn lines_about_leave(apprentices: [Apprentice]) -> List<Text> {
  warnings(apprentices).lines().filter(line => line.contains("leave")).map(line => Text(line))
}

test "each leave with true work in it has a line, in its file's order" (seed: u64) {
  drawn = draw(seed, is_dated: false)
  (people, leave_rows) = (drawn.world.people, drawn.rows_of(:leave))
  expect lines_about_leave(drawn.everyone.apprentices.values()) == model_lines(people, leave_rows)
  for person in people {
    expect lines_about_leave([drawn.records_of(person)]) == model_lines([person], leave_rows)
  }
}
