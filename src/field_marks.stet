// The marks file as it's read with a start list: a mark may go by bib, and may give a status.
import ./marks { Answer, Bib, Lane, number_from_one, whole_number }
import ./sheet { Row, Sheet }

// Why a runner has no place, in the order of the results.
pub table Status | label: Str {
  dnf            | "DNF"
  dq             | "DQ"
  dns            | "DNS"
  pending        | "PENDING"
}

// A status that a mark can give.
pub type Ruling = Status where it is not :pending

// Whose a mark says it is. `no_bib` has a cell that's empty, or that can't be a bib.
pub type Owner = bib(Bib) | lane(Lane) | no_bib(cell: Text)

// What's in a mark's x cell.
pub type Reading = x(Int) | status(Ruling) | remark

// `line` is where the mark is in its file.
pub data FieldMark { line: Size, owner: Owner, reading: Reading, confirmed: Answer, picture: Text? }

// What a message calls this owner's mark.
pub fn Owner.mark_name(self) -> Text {
  match self {
    :bib(bib) => "bib {bib}'s mark"
    :lane(lane) => "lane {lane}'s mark"
    :no_bib(cell) => if cell.is_empty() { "a mark" } else { "bib {cell}'s mark" }
  }
}

fn owner_by_bib(cell: Str) -> Owner {
  if number_from_one(cell) is some(bib) { :bib(bib) } else { :no_bib(cell) }
}

// Even an unconfirmed mark needs a lane, as it does without a start list.
fn owner_by_lane(row: Row, cell: Str) -> Owner {
  if cell.is_empty() { fail row.problem("a mark has no lane") }
  :lane(number_from_one(cell) else fail row.problem("lane {cell} isn't a whole number from 1"))
}

fn reading_of(cell: Str) -> Reading {
  if whole_number(cell) is some(x) { return :x(x) }
  match Status.from_name(cell.lower_ascii()) {
    none | some(:pending) => :remark
    some(status) => :status(status)
  }
}

pub fn parse(text: Str) -> List<FieldMark> {
  file = Sheet.parse(text)
  bibs = file.optional_column("bib")
  owners = bibs else file.optional_column("lane")
  if owners is none {
    fail sheet.BadSheet { message: "it has no bib or lane column" }
  }

  (xs, answers) = (file.column("x"), file.column("confirmed"))
  pictures = file.optional_column("picture")

  var given = List<FieldMark>()
  for row in file.rows {
    owner = if bibs is none {
      owner_by_lane(row, row.cell(owners))
    } else {
      owner_by_bib(row.cell(owners))
    }

    confirmed = Answer.from_name(row.cell(answers).lower_ascii())
      else fail row.problem("{owner.mark_name()} needs yes or no under confirmed")
    id = row.cell(pictures).lower_ascii()
    picture: Text? = if id.is_empty() { none } else { id }
    reading = reading_of(row.cell(xs))
    given.push(FieldMark { line: row.line, owner, reading, confirmed, picture })
  }

  given
}
