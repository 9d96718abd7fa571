// Suggests where each lane's runner arrives. These are only guesses, for an official to confirm.
import ./activity { group_rows }
import ./capture { Header, Stamp }
import ./clock { exact_seconds }
import ./layout { Column }

// Something is *passing* while it covers this much of a lane's rows.
const passing_percent = 5

// It's a runner if it lasts this many columns, and covers this much at its largest.
const runner_columns = 3
const runner_percent = 25

// The torso has arrived once the runner covers this much of their largest size. A leading hand or
// knee covers less.
const torso_percent = 66

// A runner is over the line within half a second, so what follows a longer gap is something else.
const longest_crossing_ns = 500_000_000

// What lasts longer than this is no runner, but may hide one, as a change of light does.
const longest_runner_ns = 2_000_000_000

// A lane's rows, from `top` up to but not including `bottom`.
pub data Rows { top: Size, bottom: Size } where top < bottom

// Divides the rows evenly, with lane 1 at the top. Returns none if there are too few.
pub fn even(count: Int, height: Size) -> List<Rows>? {
  if not 1 <= count <= height { return none }
  List.filled_by(count, i => Rows { top: i * height / count, bottom: (i + 1) * height / count })
}

// Lane 1 lies between the first two edges. Returns none unless they're all in the picture, and
// either all rise or all fall.
pub fn between(edges: [Int], height: Size) -> List<Rows>? {
  if edges.size < 2 or edges.any(edge => not 0 <= edge <= height) { return none }
  var lanes = List<Rows>()
  for i in 1..edges.size {
    (from, to) = (edges[i - 1], edges[i])
    if from == to or (from < to) != (edges[0] < edges[1]) { return none }
    lanes.push(Rows { top: min(from, to), bottom: max(from, to) })
  }

  lanes
}

fn Rows.size(self) -> Size { @bottom - @top }

fn Rows.is_passing(self, covered: Int) -> Bool { 100 * covered >= passing_percent * @size() }

// Counts the lane's rows that have changed in a column.
fn Rows.covered(self, changed: [u32]) -> Int {
  var count = 0
  for group in @top / group_rows..@bottom.ceil_div(group_rows) {
    first = group * group_rows
    below_bottom = (u64(1) << min(@bottom - first, group_rows)) - 1
    count += ((u64(changed[group]) & below_bottom) >> max(@top - first, 0)).count_ones()
  }

  count
}

// A column that covers more of a lane than any before it in the same pass.
data Rise { covered: Int, stamp: Stamp }

// What first came to a lane: a runner's torso, or the start of something that stayed too long.
pub type Arrival = nobody | runner(Stamp) | unclear(Stamp)

// Follows one lane until it has an arrival. `passing_at` is the time of the pass's latest column.
type Watch {
  rows: Rows,
  pass_size: Int = 0,
  passing_at: u64 = 0,
  rises: List<Rise> = [],
  arrival: Arrival = :nobody,
}

fn Watch.see(edit self, column: Column) {
  if @arrival is not :nobody { return }
  covered = if column.changed.is_empty() { 0 } else { @rows.covered(column.changed) }
  if not @rows.is_passing(covered) { return @end_pass() }

  @pass_size += 1
  @passing_at = column.stamp.time
  if covered > (@rises.last()?.covered else 0) {
    @rises.push(Rise { covered, stamp: column.stamp })
  }
}

fn Watch.end_pass(edit self) {
  peak = @rises.last()?.covered else return
  if @pass_size >= runner_columns and 100 * peak >= runner_percent * @rows.size() {
    first = @rises[0].stamp
    torso = @rises.first_where(rise => 100 * rise.covered >= torso_percent * peak)
      else panic("the peak is among them")
    is_too_long = @passing_at - first.time > longest_runner_ns
    @arrival = if is_too_long { :unclear(first) } else { :runner(torso.stamp) }
  }

  @pass_size = 0
  @rises.clear()
}

// Sees the picture's columns in order of time, and passes over those from before `earliest`.
pub type Spotter { watches: List<Watch>, narrowest: Rows?, earliest: i128, seen_at: u64 = 0 }

pub fn Spotter.new(lanes: [Rows], earliest: i128) -> Spotter {
  watches = lanes.map(rows => Watch { rows })
  Spotter { watches, narrowest: lanes.min_by(rows => rows.size()), earliest }
}

// Whether a column with this activity has to bring its `changed` rows to `see`.
pub fn Spotter.needs_rows(self, activity: Size) -> Bool {
  @narrowest is some(rows) and rows.is_passing(activity)
}

pub fn Spotter.see(edit self, column: Column) {
  if column.stamp.time < @earliest { return }
  if column.dropped_before > 0 and column.stamp.time - @seen_at > longest_crossing_ns {
    for edit watch in @watches { watch.end_pass() }
  }

  @seen_at = column.stamp.time
  for edit watch in @watches { watch.see(column) }
}

// Returns an arrival for each lane.
pub fn Spotter.finish(take self) -> List<Arrival> {
  for edit watch in @watches { watch.end_pass() }
  @watches.map(watch => watch.arrival)
}

// A line for each lane that isn't clear.
pub fn warnings(arrivals: [Arrival], header: Header) -> List<Text> {
  var lines = List<Text>()
  for i, arrival in arrivals {
    :unclear(first) = arrival else continue
    from = exact_seconds(header.elapsed_at(first))
    lines.push("lane {i + 1} isn't clear from {from}, so it has no suggestion")
  }

  lines
}
