// wagestep FOLDER: reports apprentices' raises and back pay from the CSV files in a folder.
import cli
import io
import system
import time { Date }
import zone
import ./read_program { read_program }
import ./roster { read_roster }
import ./sheets { Sheet, Sheets }
import ./statement { statement }
import ./summary { summary }
import ./units { Day }
import ./warnings { warnings }

// Works out when apprentices earned each raise, and how much back pay they're owed.
data Options {
  folder: cli.File,   // the folder of CSV files
  apprentice: Text?,  // show how one apprentice's dates and amounts came about
  today: Date?,       // today's date, as YYYY-MM-DD, in place of the computer's
}

Options is cli.Cli {
  folder as "FOLDER", apprentice as "--apprentice NAME", today as "--today DATE"
}

// Every file has to be there. If a misnamed back_pay.csv were taken as empty, all that it lists
// would be owed again.
fn load(folder: Path) -> Sheets {
  var files: Sheets = Map()
  for sheet in Sheet.all { files[sheet] = io.read_text("{folder}/{sheet.file_name()}") }
  files
}

fn local_date() -> Date { zone.local(system.time_zone()).to_local(Clock.now()).date }

type UnknownApprentice { name: Text }

fn report(files: Sheets, only: Text?, today: Day) -> Text {
  program = read_program(files)
  everyone = read_roster(files, program, today)
  if only is some(name) {
    apprentice = everyone.find(name) else fail UnknownApprentice { name }
    return statement(program, apprentice, today) + warnings([apprentice])
  }

  apprentices = everyone.apprentices.values()
  summary(program, apprentices, today) + warnings(apprentices)
}

fn complain(exit_code: u8, message: Str) -> u8 {
  io.report(exit_code, "wagestep: {system.unquoted_line(message)}")
}

fn main() -> u8 {
  options = cli.read<Options>("wagestep") catch e { return cli.report(e) }
  today = (options.today else local_date()) catch e { return complain(2, "{e}") }
  files = load(options.folder.path()) catch e { return complain(2, "{e.unquoted()}") }
  text = report(files, options.apprentice, today.day_number()) catch e {
    return match e {
      sheets.Problem(problem) => complain(1, "{problem}")
      UnknownApprentice(unknown) => complain(2, "{unknown.name} isn't in apprentices.csv")
    }
  }

  io.with_stdout(print => print(text)) catch e { return complain(3, "output was lost: {e}") }
  0
}
