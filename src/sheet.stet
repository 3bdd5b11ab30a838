// A plan as a sheet to print: the night's facts, and then a row for each object.
import csv
import ./printout { Printout, headings }

pub fn sheet_of(shown: Printout) -> csv.Writer {
  // As words, a name such as 1-2 isn't turned into a date.
  var sheet = csv.Writer.for_people(',', [:words, :words])
  write_padded(edit sheet, ["Plan", shown.title])
  for (label, text) in shown.facts { write_padded(edit sheet, [label, text]) }
  write_padded(edit sheet, [])

  sheet.write_row(headings)
  for row in shown.rows { sheet.write_row(row) }
  sheet
}

// Some readers refuse a file whose rows differ in length.
fn write_padded(edit sheet: csv.Writer, take cells: List<Text>) {
  cells.grow_to(headings.size, "")
  sheet.write_row(cells)
}
