// Writes results as CSV, and adds the last column if there's a `--qualify`.
import ./qualify { Room }
import ./results { Placing, are_fastest_first }

// `q_count` is how many rows get a Q, or none if there's no such column.
pub type ResultsTable { text: Text, q_count: Size?, row_count: Size = 0 }

// Add a row for each of `placings` first, in their order, since the Qs go to the top rows.
pub fn ResultsTable.new(heading: Str, placings: [Placing], room: Room?) -> ResultsTable {
  proved require are_fastest_first(placings)

  match room {
    none => ResultsTable { text: "{heading}\n", q_count: none }
    some(given) => ResultsTable {
      text: "{heading},qualified\n",
      q_count: qualify.count(placings, given),
    }
  }
}

// `cells` has one for each column of the heading that was given.
pub fn ResultsTable.add_row(edit self, cells: Str) {
  @text.add(cells)
  if @q_count is some(count) {
    @text.add(if @row_count < count { ",Q" } else { "," })
  }

  @text.add("\n")
  @row_count += 1
}

pub fn ResultsTable.into_text(take self) -> Text { take @text }
