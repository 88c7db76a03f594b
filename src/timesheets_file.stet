// Reads timesheets.csv as it was typed, before any correction.
import csv
import time { Date }
import unicode
import ./sheets { Place, Row, Sheets }
import ./units { Hours, Name }

// What an entry is for. The names are in the form in which they're compared.
pub data Slot { apprentice: Text, date: Date, category: Text }

// Nothing in an entry has been checked yet, beyond its form.
pub data Entry { slot: Slot, hours: Hours, place: Place }

data TimesheetRow is csv.Csv { apprentice: Name, date: Date, category: Name, hours: Hours }

// Whether `entry` is what a row with these cells says.
pub spec fn is_row(entry: Entry, apprentice: Str, date: Date, category: Str, hours: Hours) -> Bool {
  entry.slot.apprentice == unicode.name_key(apprentice)
    and entry.slot.date == date
    and entry.slot.category == unicode.name_key(category)
    and entry.hours == hours
}

spec fn are_entries(entries: [Entry], rows: [Row<TimesheetRow>]) -> Bool {
  entries.size == rows.size and every at, row in rows {
    cells = row.value
    is_row(entries[at], cells.apprentice, cells.date, cells.category, cells.hours)
      and entries[at].place == row.place
  }
}

pub fn read_entries(files: Sheets) -> List<Entry> {
  claim if succeeds {
    are_entries(result, sheets.rows<TimesheetRow>(files, :timesheets))
  }

  sheets.rows<TimesheetRow>(files, :timesheets).map(row => Entry {
    slot: slot(row.value.apprentice, row.value.date, row.value.category),
    hours: row.value.hours,
    place: row.place,
  })
}

pub fn slot(apprentice: Str, date: Date, category: Str) -> Slot {
  Slot { apprentice: unicode.name_key(apprentice), date, category: unicode.name_key(category) }
}
