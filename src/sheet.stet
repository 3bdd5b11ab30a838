// A plan as a sheet to print: the night's facts, and then a row for each object.
import csv
import time
import ./printout { Printout, headings }

pub fn sheet_of(shown: Printout) -> csv.Writer {
  var sheet = csv.Writer.for_people(',')
  write_padded(edit sheet, ["Plan", shown.title])
  for (label, text) in shown.facts { write_padded(edit sheet, [label, text]) }
  write_padded(edit sheet, [])

  write_marked(edit sheet, headings)
  for row in shown.rows { write_marked(edit sheet, row) }
  sheet
}

// Some readers refuse a file whose rows differ in length.
fn write_padded(edit sheet: csv.Writer, take cells: List<Text>) {
  cells.grow_to(headings.size, "")
  write_marked(edit sheet, cells)
}

// Names are in the first two columns. The writer has to add their apostrophes itself, since it
// doubles one that it's given, and only this call lets a column's format differ from row to row.
fn write_marked(edit sheet: csv.Writer, cells: [Text]) {
  sheet.write_row_with_nulls(cells, [], cells.first_items(2).map(cell => format_for(cell)))
}

// As words, 1-2 gets an apostrophe but Mar 50 doesn't. As a code, anything with a digit gets one.
fn format_for(cell: Str) -> csv.ColumnFormat {
  if is_date_with_month(cell) { :codes } else { :words }
}

const digits_and_separators = ascii_set("0123456789 -/.,:")

fn is_date_with_month(name: Str) -> Bool {
  name.bytes.any(byte => byte.is_digit()) and is_month(name.trim_chars(digits_and_separators))
}

fn is_month(word: Str) -> Bool {
  word.equals_no_case_ascii("Sept") or time.month_names.any(month => {
    word.equals_no_case_ascii(month) or word.equals_no_case_ascii(month[..3])
  })
}
