// Reads timesheets.csv.
import csv
import time { Date }
import unicode
import ./sheets { Place, Sheets }
import ./units { Hours, Name }

// What an entry is for. The names are in the form in which they're compared.
pub data Slot { apprentice: Text, date: Date, category: Text }

// Nothing in an entry has been checked yet, beyond its form.
pub data Entry { slot: Slot, hours: Hours, place: Place }

data TimesheetRow is csv.Csv { apprentice: Name, date: Date, category: Name, hours: Hours }

// An entry of no hours is the same as no entry, so those are left out.
pub fn read_entries(files: Sheets) -> List<Entry> {
  entries = sheets.rows<TimesheetRow>(files, :timesheets).map(row => Entry {
    slot: slot(row.value.apprentice, row.value.date, row.value.category),
    hours: row.value.hours,
    place: row.place,
  })

  entries.filter(entry => entry.hours != 0)
}

fn slot(apprentice: Str, date: Date, category: Str) -> Slot {
  Slot { apprentice: unicode.name_key(apprentice), date, category: unicode.name_key(category) }
}
