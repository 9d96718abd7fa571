// Suggests where each lane's runner arrives. These are only guesses, for an official to confirm.
import ./layout { Column }
import ./pixels { band_rows }

// Something is *passing* while it covers this much of a lane's rows.
const passing_percent = 5

// It's a runner if it lasts this many columns, and covers this much at its largest.
const runner_columns = 3
const runner_percent = 25

// The torso has arrived once the runner covers this much of their largest size. A leading hand or
// knee covers less.
const torso_percent = 66

// A lane's rows, from `top` up to but not including `bottom`.
pub data Rows { top: Size, bottom: Size } where top < bottom

// Divides the rows evenly, with lane 1 at the top. Returns none if there are too few.
pub fn even(count: Int, height: Size) -> List<Rows>? {
  if not 1 <= count <= height { return none }
  List.filled_by(count, i => Rows { top: i * height / count, bottom: (i + 1) * height / count })
}

// Lane 1 lies between the first two edges. Returns none unless they're all in the picture, and
// either all rise or all fall.
pub fn between(edges: [Int], height: Size) -> List<Rows>? {
  if edges.size < 2 or edges.any(edge => not 0 <= edge <= height) { return none }
  var lanes = List<Rows>()
  for i in 1..edges.size {
    (from, to) = (edges[i - 1], edges[i])
    if from == to or (from < to) != (edges[0] < edges[1]) { return none }
    lanes.push(Rows { top: min(from, to), bottom: max(from, to) })
  }

  lanes
}

// Counts the lane's rows that have changed in a column.
fn Rows.covered(self, changed: [u32]) -> Int {
  var count = 0
  for band in @top / band_rows..@bottom.ceil_div(band_rows) {
    first = band * band_rows
    below_bottom = (u64(1) << min(@bottom - first, band_rows)) - 1
    count += ((u64(changed[band]) & below_bottom) >> max(@top - first, 0)).count_ones()
  }

  count
}

// Returns the position of the column in which the lane's first runner arrives.
pub fn Rows.arrival(self, columns: [Column]) -> Int? {
  rows = @bottom - @top
  var at = 0, pass = List<Int>()
  while at < columns.size {
    pass.clear()
    for column in columns[at..] {
      covered = @covered(column.changed)
      if 100 * covered < passing_percent * rows { break }
      pass.push(covered)
    }

    if pass.size >= runner_columns
        and pass.max() is some(peak)
        and 100 * peak >= runner_percent * rows {
      return at
        + (pass.find_where(covered => 100 * covered >= torso_percent * peak)
          else panic("the peak does"))
    }

    at += pass.size + 1
  }

  none
}
