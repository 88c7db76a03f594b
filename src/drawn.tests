// The setup that the comparisons with the day-by-day model share. It's apart from model.tests,
// which calls none of the program's rules.
import random
import ./apprentice { Apprentice }
import ./model { Person, World }
import ./program { Program }
import ./read_program { read_program }
import ./roster { Roster, read_roster }
import ./sheets { Sheet }
import ./units { Day }

// A world for the model, its rows as they're in the files, and what the program read from those.
pub data Drawn {
  world: World,
  rows: List<(Sheet, Text)>,
  today: Day,
  program: Program,
  everyone: Roster,
}

pub fn draw(seed: u64, is_dated: Bool) -> Drawn {
  var rng = random.new(seed)
  world = model.random_world(edit rng, is_dated)
  rows = model.rows_for(world, edit rng)
  files = model.files_for(world, rows)

  today = model.date(model.last_day).day_number()
  program = read_program(files)
  everyone = read_roster(files, program, today)
  Drawn { world, rows, today, program, everyone }
}

pub fn Drawn.rows_of(self, sheet: Sheet) -> List<Text> {
  @rows.filter(row => row.0 == sheet).map(row => row.1)
}

pub fn Drawn.records_of(self, person: Person) -> read Apprentice {
  @everyone.find(person.name) else panic("everyone is listed")
}
