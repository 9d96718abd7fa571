// The marks file: CSV that the official fills in, with a row for each lane or runner.
//
// It's read by `parse_by_lane` without a start list, and by `parse_for_field` with one. Both refuse
// ditto marks, and ignore capitals, spaces around a plain cell, blank rows and other columns. They
// differ in these ways, which users can see:
//
//                                       by lane                for a field
//   A mark belongs to                   its lane               its bib, if there's such a column
//   Spaces around a quoted cell         are refused            are dropped
//   A row of only spaces and commas     is refused             is skipped
//   An empty row that comes first,
//     or has too few or too many cells  is refused             is skipped
//   Headings such as "x" and " x"       refuse the first mark  refuse the file, even with no marks
//   Errors are worded by                the csv package        this module and sheet.stet
//   Rows' lengths are checked           as each mark is read   before any mark is read
import csv
import ./numbers { Bib, Lane, number_from_one, whole_number }
import ./sheet { BadSheet, Row, Sheet }

pub type Answer = yes | no

// Why a runner has no place, in the order of the results.
pub table Status | label: Str {
  dnf            | "DNF"
  dq             | "DQ"
  dns            | "DNS"
  pending        | "PENDING"
}

// A status that a mark can give.
pub type Ruling = Status where it is not :pending

// What's in a mark's x cell.
pub type Reading = x(Int) | status(Ruling) | remark

// Whose a mark says it is, with a start list. `no_bib` has a cell that's empty or can't be a bib.
pub type Owner = bib(Bib) | lane(Lane) | no_bib(cell: Text)

// What a message calls this owner's mark.
pub fn Owner.mark_name(self) -> Text {
  match self {
    :bib(bib) => "bib {bib}'s mark"
    :lane(lane) => "lane {lane}'s mark"
    :no_bib(cell) => if cell.is_empty() { "a mark" } else { "bib {cell}'s mark" }
  }
}

// `picture` is the id of the picture that the mark was read from, and may be left out. `line` is
// where the mark is in its file, which the csv package doesn't tell `parse_by_lane`.
pub data Mark<Whose> {
  owner: Whose,
  reading: Reading,
  confirmed: Answer,
  picture: Text? = none,
  line: Size? = none,
}

pub type LaneMark = Mark<Lane>
pub type FieldMark = Mark<Owner>

fn reading_of(cell: Str) -> Reading {
  if whole_number(cell) is some(x) { return :x(x) }
  match Status.from_name(cell.lower_ascii()) {
    none | some(:pending) => :remark
    some(status) => :status(status)
  }
}

fn picture_of(cell: Str) -> Text? {
  if cell.is_empty() { none } else { cell.lower_ascii() }
}

// The columns that are read without a start list.
data LaneCells { lane: Lane, x: Text, confirmed: Answer, picture: Text = "" }

LaneCells is csv.Csv

pub fn parse_by_lane(text: Str) -> List<LaneMark> {
  sheet.decode_strictly<LaneCells>(text, optional: ["picture"]).map(cells => Mark {
    owner: cells.lane,
    reading: reading_of(cells.x),
    confirmed: cells.confirmed,
    picture: picture_of(cells.picture),
  })
}

fn owner_by_bib(cell: Str) -> Owner {
  if number_from_one(cell) is some(bib) { :bib(bib) } else { :no_bib(cell) }
}

// Even an unconfirmed mark needs a lane, as it does without a start list.
fn owner_by_lane(row: Row, cell: Str) -> Owner {
  if cell.is_empty() { fail row.problem("a mark has no lane") }
  :lane(number_from_one(cell) else fail row.problem("lane {cell} isn't a whole number from 1"))
}

pub fn parse_for_field(text: Str) -> List<FieldMark> {
  file = Sheet.parse(text)
  bibs = file.optional_column("bib")
  owners = bibs else file.optional_column("lane")
  if owners is none { fail BadSheet { message: "it has no bib or lane column" } }

  (xs, answers) = (file.column("x"), file.column("confirmed"))
  pictures = file.optional_column("picture")

  var given = List<FieldMark>()
  for row in file.rows {
    owner = if bibs is none {
      owner_by_lane(row, row.cell(owners))
    } else {
      owner_by_bib(row.cell(owners))
    }

    confirmed = Answer.from_name(row.cell(answers).lower_ascii())
      else fail row.problem("{owner.mark_name()} needs yes or no under confirmed")
    (reading, picture) = (reading_of(row.cell(xs)), picture_of(row.cell(pictures)))
    given.push(Mark { owner, reading, confirmed, picture, line: row.line })
  }

  given
}
