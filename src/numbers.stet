// The whole numbers in marks and start lists.

pub type Lane = Int where it >= 1
pub type Bib = Int where it >= 1

// Some programs write 12 as 12.0.
pub fn whole_number(cell: Str) -> Int? {
  (whole, fraction) = cell.cut('.')
  if (fraction else "").bytes.all(digit => digit == '0') { whole.to_int() } else { none }
}

// Reads a bib or a lane.
pub fn number_from_one(cell: Str) -> Bib? {
  if cell.ends_with(".") { return none }
  Bib.of(try whole_number(cell))
}
