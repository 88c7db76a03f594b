import time { Date }
import ./sheets { Sheet, Sheets }
import ./units { Day }

pub fn day(text: Str) -> Day {
  date = Date.parse(text) else panic("a test's dates are valid")
  date.day_number()
}

table heading(sheet: Sheet) -> Str {
  :wage_table  => "step,rate,work_hours,class_hours,months"
  :categories  => "category,cap"
  :apprentices => "apprentice,start"
  :timesheets  => "apprentice,date,category,hours"
  :corrections => "apprentice,date,category,hours,corrected_on"
  :classes     => "apprentice,date,hours"
  :leave       => "apprentice,from,to"
  :pay         => "apprentice,from,to,amount"
  :back_pay    => "apprentice,date,amount"
}

// Returns every sheet, each with its headings and then the rows that are given for it.
pub fn sheets_with(rows: [(Sheet, Text)]) -> Sheets {
  var files = Map.of(Sheet.all, sheet => (sheet, "{heading(sheet)}\n"))
  for (sheet, row) in rows { files.get_or_insert(sheet, "").add("{row}\n") }
  files
}

// The same, but `text` is the whole of one sheet, headings and all.
pub fn sheets_with_file(sheet: Sheet, text: Str, rows: [(Sheet, Text)]) -> Sheets {
  var files = sheets_with(rows)
  files[sheet] = text
  files
}
