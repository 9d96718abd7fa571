// The marks file: CSV that the official fills in, with a row for each lane or runner.
import csv
import ./sheet

pub type Lane = Int where it >= 1
pub type Bib = Int where it >= 1
pub type Answer = yes | no

// `picture` is the id of the picture that `x` was read from, and may be left out.
pub data Mark { lane: Lane, x: Int?, confirmed: Answer, picture: Text? = none }

// A mark as it's written. Its `x` may be a remark, such as DNF.
data Row { lane: Lane, x: Text, confirmed: Answer, picture: Text? = none }

Row is csv.Csv

// Some programs write 12 as 12.0.
pub fn whole_number(cell: Str) -> Int? {
  (whole, fraction) = cell.cut('.')
  if (fraction else "").bytes.all(digit => digit == '0') { whole.to_int() } else { none }
}

// Reads a bib or a lane.
pub fn number_from_one(cell: Str) -> Bib? {
  if cell.ends_with(".") { return none }
  Bib.of(try whole_number(cell))
}

// `csv.decode` refuses any two columns of one name, so this renames the repeats that aren't read.
// `lower` has no capitals, so a new name can't be taken.
fn rename_ignored_repeats(take lower: Text) -> Text {
  var reader = csv.reader(lower, ','), seen = Set<Text>(), changes = List<csv.Change>()
  if not reader.next() { return lower }
  read_names = csv.column_names<Row>()
  for at, name in reader.row {
    if seen.has(name) and not read_names.has(name.trim_chars(sheet.spaces)) {
      changes.push(:set(reader.row_number, at, "Column {at + 1}: {name}"))
    }

    if not name.is_empty() { seen.add(name) }
  }

  if changes.is_empty() { return lower }
  csv.with_changes(lower, csv.Writer.for_programs(','), changes)
}

// Capitals are ignored. Otherwise a `Picture` column would be passed over, and its ids not checked.
pub fn parse(text: Str) -> List<Mark> {
  sheet.refuse_dittos(text)
  options = csv.RecordOptions { allow_missing: ["picture"], trim_cells: true }
  csv.decode<Row>(rename_ignored_repeats(text.lower_ascii()), ',', options).map(row => {
    Mark { lane: row.lane, x: whole_number(row.x), confirmed: row.confirmed, picture: row.picture }
  })
}

test "marks read back" (lane: Lane, x: Int?, confirmed: Answer) {
  mark = Mark { lane, x, confirmed, picture: "p0123abcd" }
  x_cell = if x is some(known) { "{known}" } else { "" }
  expect parse("lane,x,confirmed,picture\n{lane},{x_cell},{confirmed.name},p0123abcd\n") == [mark]
}

test "columns are found by name, and the picture is optional" {
  expect parse("confirmed,x,lane\r\nyes, 12 ,3\r\nno,,4\r\n")
    == [Mark { lane: 3, x: 12, confirmed: :yes }, Mark { lane: 4, x: none, confirmed: :no }]
}

test "capitals don't matter" {
  expect parse("Lane,X,Confirmed,Picture\n3,12,Yes,P0123ABCD")
    == [Mark { lane: 3, x: 12, confirmed: :yes, picture: "p0123abcd" }]
}

test "only a whole number is an x" {
  for cell in ["12", " +12 ", "012", "12.00"] {
    expect parse("lane,x,confirmed\n1,{cell},yes")[0].x == 12
  }

  for cell in ["", "DNF", "12?", "12.5", "12.0.0", "1 2", "99999999999999999999"] {
    expect parse("lane,x,confirmed\n1,{cell},yes")[0].x is none
  }
}

test "a row has to say whether it's confirmed" {
  rows = each("lane,x\n1,2", "lane,x,confirmed\n1,2,", "lane,x,confirmed\n1,2,maybe")
  expect parse(rows) fails csv.RecordError { .. }
}

test "two ignored columns may have one name" {
  expect parse("bib,lane,x,confirmed,note,Note,bib\n7,4,17,yes,a,b,8\n")
    == [Mark { lane: 4, x: 17, confirmed: :yes }]
}

test "more columns change nothing, unless they repeat one that's read" (added: List<(u8, u8)>) {
  ignored: List<Text> = ["note", "NOTE", " note", "bib", "", " "]
  var columns: List<(Text, Text)> = [
    ("lane", "4"),
    ("x", "17"),
    ("confirmed", "yes"),
    ("picture", "p1"),
  ]
  repeated = each(none, some(columns[each(0..4)].0.upper_ascii()))
  if repeated is some(name) { columns.push((name, "4")) }
  for (name, at) in added {
    columns.insert(at % (columns.size + 1), (ignored[name % 6], "9"))
  }

  (names, cells) = (columns.map(column => column.0), columns.map(column => column.1))
  written = "{names.join(",")}\n{cells.join(",")}"
  if repeated is none {
    expect parse(written) == [Mark { lane: 4, x: 17, confirmed: :yes, picture: "p1" }]
  } else {
    expect parse(written) fails csv.ParseError { line: 1, kind: :duplicate_column }
  }
}
