// CSV as people type it or export it, whose columns are found by their headings.
import csv

const spaces = ascii_set(" \t")

// Why a file can't be used.
pub data BadSheet { message: Text }

// `line` is where the row starts in the file.
pub data Row { line: Size, cells: List<Text> }

pub type Sheet { headings: List<Text>, pub readonly rows: List<Row> }

// Leaves out the spaces around cells, and blank rows, which a spreadsheet saves as commas.
fn filled_rows(text: Str) -> List<Row> {
  strict = csv.repair(text, ',', csv.Leniency { trim_around_quotes: true })
  var reader = csv.reader(strict, ','), rows = List<Row>()
  while reader.next() {
    cells: List<Text> = reader.row.map(cell => copy cell.trim_chars(spaces))
    if cells.any(cell => not cell.is_empty()) { rows.push(Row { line: reader.line, cells }) }
  }

  rows
}

pub fn Sheet.parse(text: Str) -> Sheet {
  var rows = filled_rows(text) catch e { fail BadSheet { message: "{e}" } }
  if rows.is_empty() { return Sheet { headings: [], rows } }
  headings = rows.remove(0).cells.map(heading => heading.lower_ascii())
  if rows.first_where(row => row.cells.size != headings.size) is some(uneven) {
    cells = uneven.cells.size.with_noun("cell", "cells")
    fail uneven.problem("the row has {cells}, but the heading has {headings.size}")
  }

  Sheet { headings, rows }
}

// Only a column that's asked for has to be the only one of its name.
pub fn Sheet.optional_column(self, heading: Str) -> Size? {
  if @headings.count(other => other == heading) > 1 {
    fail BadSheet { message: "it has more than one {heading} column" }
  }

  @headings.find_where(other => other == heading)
}

pub fn Sheet.column(self, heading: Str) -> Size {
  @optional_column(heading) else fail BadSheet { message: "it has no {heading} column" }
}

// A column that the sheet lacks is empty.
pub fn Row.cell(self, column: Size?) -> Str {
  if column is some(at) { @cells[at] } else { "" }
}

pub fn Row.problem(self, message: Str) -> BadSheet {
  BadSheet { message: "{message}, on line {@line}" }
}
