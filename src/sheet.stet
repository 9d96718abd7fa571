// CSV as people type it or export it, whose columns are found by their headings. It's read by
// `Sheet.parse` or by `decode_strictly`, and the top of marks.stet says how those differ.
import csv

const spaces = ascii_set(" \t")
const cell_ends = ascii_set(",\n")

// Why a file can't be used.
pub data BadSheet { message: Text }

pub BadSheet is Shown {
  fn text(self) -> Text { @message }
}

// `line` is where the row starts in the file.
pub data Row { line: Size, cells: List<Text> }

pub type Sheet { headings: List<Text>, pub readonly rows: List<Row> }

// `rest` is all that follows a cell's opening quote. Two quotes in a row don't close it.
fn closing_quote(rest: [u8]) -> Size? {
  var at = try rest.find('"')
  while rest.get(at + 1) == '"' { at += 2 + try rest[at + 2..].find('"') }
  at
}

fn may_be_ditto(rest: [u8], closed_at: Size?) -> Bool {
  is_closed_on_line = closed_at is some(end) and not rest[..end].has('\n')
  not is_closed_on_line and rest[rest.skip(0, spaces)..] is [] | [',' | '\n', ..] | ['\r', '\n', ..]
}

// CSV takes all that's between two ditto marks for one cell, which would swallow a row.
fn refuse_dittos(text: Str) {
  bytes = text.trim_prefix("\u{feff}").bytes
  var at = 0
  loop {
    at = bytes.skip(at, spaces)
    if bytes[at..].strip_prefix(`"`) is some(rest) {
      closed_at = closing_quote(rest)
      if may_be_ditto(rest, closed_at) {
        line = 1 + bytes[..at].count(byte => byte == '\n')
        fail BadSheet {
          message: "a quote looks like a ditto mark, and isn't closed on line {line}",
        }
      }

      at += 1 + (closed_at else return)
    }

    at += 1 + (bytes[at..].find_in(cell_ends) else return)
  }
}

// Leaves out the spaces around cells, and blank rows, which a spreadsheet saves as commas.
fn filled_rows(text: Str) -> List<Row> {
  leniency = csv.Leniency { trim_around_quotes: true }
  strict: Text = if text.has('"') { csv.repair(text, ',', leniency) } else { text }
  var reader = csv.reader(strict, ','), rows = List<Row>()
  while reader.next() {
    cells: List<Text> = reader.row.map(cell => copy cell.trim_chars(spaces))
    if cells.any(cell => not cell.is_empty()) { rows.push(Row { line: reader.line, cells }) }
  }

  rows
}

pub fn Sheet.parse(text: Str) -> Sheet {
  refuse_dittos(text)
  var rows = filled_rows(text) catch e { fail BadSheet { message: "{e}" } }
  if rows.is_empty() { return Sheet { headings: [], rows } }
  headings = rows.remove(0).cells.map(heading => heading.lower_ascii())
  if rows.first_where(row => row.cells.size != headings.size) is some(uneven) {
    cells = uneven.cells.size.with_noun("cell", "cells")
    fail uneven.problem("the row has {cells}, but the heading has {headings.size}")
  }

  Sheet { headings, rows }
}

// Only a column that's asked for has to be the only one of its name.
pub fn Sheet.optional_column(self, heading: Str) -> Size? {
  if @headings.count(other => other == heading) > 1 {
    fail BadSheet { message: "it has more than one {heading} column" }
  }

  @headings.find_where(other => other == heading)
}

pub fn Sheet.column(self, heading: Str) -> Size {
  @optional_column(heading) else fail BadSheet { message: "it has no {heading} column" }
}

// A column that the sheet lacks is empty.
pub fn Row.cell(self, column: Size?) -> Str {
  if column is some(at) { @cells[at] } else { "" }
}

pub fn Row.problem(self, message: Str) -> BadSheet {
  BadSheet { message: "{message}, on line {@line}" }
}

// `csv.decode` refuses any two columns of one name, so this renames the repeats that aren't read.
// `lower` has no capitals, so a new name can't be taken.
fn rename_ignored_repeats<T: csv.Csv>(take lower: Text) -> Text {
  var reader = csv.reader(lower, ','), seen = Set<Text>(), changes = List<csv.Change>()
  if not reader.next() { return lower }
  read_names = csv.column_names<T>()
  for at, name in reader.row {
    if seen.has(name) and not read_names.has(name.trim_chars(spaces)) {
      changes.push(:set(reader.row_number, at, "Column {at + 1}: {name}"))
    }

    if not name.is_empty() { seen.add(name) }
  }

  if changes.is_empty() { return lower }
  csv.with_changes(lower, csv.Writer.for_programs(','), changes)
}

// Reads each row as a `T`, in lowercase, or a `Picture` column would be passed over. The file may
// lack the `optional` columns.
pub fn decode_strictly<T: csv.Csv + Owned>(text: Str, optional: [Str]) -> List<T> {
  refuse_dittos(text)
  options = csv.RecordOptions { allow_missing: optional, trim_cells: true }
  csv.decode<T>(rename_ignored_repeats<T>(text.lower_ascii()), ',', options) catch e {
    fail BadSheet { message: "{e}" }
  }
}

test "a ditto mark is found after spaces, and at the end of the file" {
  text = "a,b\n\"1\n\",{each("", " \t")}\"{each("", " ", "\r\n\"", ",\"\"\n\"")}"
  expect refuse_dittos(text) fails BadSheet {
    message: "a quote looks like a ditto mark, and isn't closed on line 3",
  }
}

test "only a cell's opening quote can be a ditto mark" {
  refuse_dittos(each("6'1\",a\nb", "\"a\",b\n\"\"\n", "\"a,\"\",\n\"\"\n\",b\n", "\"\ra\n\""))
}
