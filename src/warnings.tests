// Compares the lines about work during leave with the day-by-day model.
import random
import ./model { Person, date, last_day }
import ./read_program { read_program }
import ./roster { read_roster }

// `rows` are those of leave.csv, which may be for others than `people`.
fn model_lines(people: [Person], rows: [Text]) -> List<Text> {
  var lines = List<Text>()
  for at, row in rows {
    for person in people {
      (from, to) =
        person.leave.first_where(period => model.leave_row(person, period) == row) else continue
      for day in from..=min(to else last_day, last_day) {
        if person.work[day].sum() == 0 { continue }
        lines.push(
          "{person.name} has work during the leave on line {at + 2} of leave.csv, first on {date(day)}."
        )
        break
      }
    }
  }

  lines
}

fn lines_about_leave(apprentices: [Apprentice]) -> List<Text> {
  warnings(apprentices).lines().filter(line => line.contains("leave")).map(line => Text(line))
}

test "each leave with true work in it has a line, in its file's order" (seed: u64) {
  var rng = random.new(seed)
  world = model.random_world(edit rng, is_dated: false)
  rows = model.rows_for(world, edit rng)
  files = model.files_for(world, rows)

  everyone = read_roster(files, read_program(files), date(last_day).day_number())
  leave_rows = rows.filter(row => row.0 == :leave).map(row => row.1)
  expect lines_about_leave(everyone.apprentices.values()) == model_lines(world.people, leave_rows)
  for person in world.people {
    apprentice = everyone.find(person.name) else panic("everyone is listed")
    expect lines_about_leave([apprentice]) == model_lines([person], leave_rows)
  }
}
