// Watches each lane for what arrives in it. suggestions.stet turns that into rows of marks.
import ./activity { group_rows }
import ./capture { Stamp }
import ./layout { Column }

// Something is *passing* while it covers this much of a lane's rows.
const passing_percent = 5

// It's a runner if it lasts this many columns, and covers this much at its largest.
const runner_columns = 3
const runner_percent = 25

// The torso has arrived once the runner covers this much of their largest size. A leading hand or
// knee covers less.
const torso_percent = 66

// A runner is over the line within half a second, so what follows a longer gap is something else.
const longest_crossing_ns = 500_000_000

// What lasts longer than this is no runner, but may hide one, as a change of light does.
const longest_runner_ns = 2_000_000_000

// A lane's rows, from `top` up to but not including `bottom`.
pub data Rows { top: Size, bottom: Size } where top < bottom

// Divides the rows evenly, with lane 1 at the top. Returns none if there are too few.
pub fn even(count: Int, height: Size) -> List<Rows>? {
  if not 1 <= count <= height { return none }
  List.filled_by(count, i => Rows { top: i * height / count, bottom: (i + 1) * height / count })
}

// Lane 1 lies between the first two edges. Returns none unless they're all in the picture, and
// either all rise or all fall.
pub fn between(edges: [Int], height: Size) -> List<Rows>? {
  if edges.size < 2 or edges.any(edge => not 0 <= edge <= height) { return none }
  var lanes = List<Rows>()
  for i in 1..edges.size {
    (from, to) = (edges[i - 1], edges[i])
    if from == to or (from < to) != (edges[0] < edges[1]) { return none }
    lanes.push(Rows { top: min(from, to), bottom: max(from, to) })
  }

  lanes
}

fn Rows.size(self) -> Size { @bottom - @top }

fn Rows.is_passing(self, covered: Int) -> Bool { 100 * covered >= passing_percent * @size() }

// Counts the lane's rows that have changed in a column.
fn Rows.covered(self, changed: [u32]) -> Int {
  var count = 0
  for group in @top / group_rows..@bottom.ceil_div(group_rows) {
    first = group * group_rows
    below_bottom = (u64(1) << min(@bottom - first, group_rows)) - 1
    count += ((u64(changed[group]) & below_bottom) >> max(@top - first, 0)).count_ones()
  }

  count
}

fn Rows.is_clear(self, column: Column) -> Bool {
  column.changed.is_empty() or not @is_passing(@covered(column.changed))
}

// A column that covers more of a lane than any before it in the same pass.
data Rise { covered: Int, stamp: Stamp }

// What came to a lane: a runner's torso, or something that stayed too long.
pub type Arrival = runner(Stamp) | unclear(first: Stamp, lasted_ns: u64)

// Follows one lane. `passing_at` is the time of the pass's latest column.
type Watch {
  rows: Rows,
  pass_size: Int = 0,
  passing_at: u64 = 0,
  rises: List<Rise> = [],
  arrivals: List<Arrival> = [],
}

fn Watch.see(edit self, column: Column) {
  covered = if column.changed.is_empty() { 0 } else { @rows.covered(column.changed) }
  if not @rows.is_passing(covered) { return @end_pass() }

  @pass_size += 1
  @passing_at = column.stamp.time
  if covered > (@rises.last()?.covered else 0) {
    @rises.push(Rise { covered, stamp: column.stamp })
  }
}

// It's inline because an empty lane calls it for every column, only to return at once.
inline fn Watch.end_pass(edit self) {
  peak = @rises.last()?.covered else return
  if @pass_size >= runner_columns and 100 * peak >= runner_percent * @rows.size() {
    first = @rises[0].stamp
    torso = @rises.first_where(rise => 100 * rise.covered >= torso_percent * peak)
      else panic("the peak is among them")
    lasted_ns = @passing_at - first.time
    is_too_long = lasted_ns > longest_runner_ns
    @arrivals.push(if is_too_long { :unclear(first, lasted_ns) } else { :runner(torso.stamp) })
  }

  @pass_size = 0
  @rises.clear()
}

// A run of removed columns. `end` is the number of the column after it, and `never_clear` has the
// positions of the lanes in which something was passing throughout.
data Seam { end: Size, never_clear: Set<Size> }

// Sees the picture's columns in order of time, and passes over those from before `earliest`. It
// stops watching a lane that has had `most_arrivals`.
pub type Spotter {
  watches: List<Watch>,
  narrowest: Rows?,
  earliest: i128,
  most_arrivals: Int,
  seen_at: u64 = 0,
  seams: Deque<Seam> = Deque(),  // those that `see` has yet to reach
}

pub fn Spotter.new(lanes: [Rows], earliest: i128, most_arrivals: Int) -> Spotter {
  watches = lanes.map(rows => Watch { rows })
  Spotter { watches, narrowest: lanes.min_by(rows => rows.size()), earliest, most_arrivals }
}

// Whether a column with this activity has to bring its `changed` rows to `see`.
pub fn Spotter.needs_rows(self, activity: Size) -> Bool {
  @narrowest is some(rows) and rows.is_passing(activity)
}

// A column that the picture leaves out can end a pass, but is never part of one. Removed columns
// come in order, and may be ahead of `see`. It's inline because they're nearly all of a capture.
pub inline fn Spotter.note_removed(edit self, column: Column) {
  if edit @seams.last() is some(seam) and seam.end == column.number {
    seam.end += 1
    if not seam.never_clear.is_empty() {
      seam.never_clear.retain(lane => not @watches[lane].rows.is_clear(column))
    }
  } else {
    @begin_seam(column)
  }
}

fn Spotter.begin_seam(edit self, column: Column) {
  var never_clear = Set<Size>()
  for lane, watch in @watches {
    if not watch.rows.is_clear(column) { never_clear.add(lane) }
  }

  @seams.push_back(Seam { end: column.number + 1, never_clear })
}

fn Spotter.cross_seam(edit self) {
  seam = @seams.pop_front() else panic("one has been reached")
  for lane, edit watch in @watches {
    if not seam.never_clear.has(lane) { watch.end_pass() }
  }
}

pub fn Spotter.see(edit self, column: Column) {
  if @seams.first()?.end == column.number { @cross_seam() }
  if column.stamp.time < @earliest { return }
  if column.dropped_before > 0 and column.stamp.time - @seen_at > longest_crossing_ns {
    for edit watch in @watches { watch.end_pass() }
  }

  @seen_at = column.stamp.time
  for edit watch in @watches {
    if watch.arrivals.size < @most_arrivals { watch.see(column) }
  }
}

// Returns each lane's arrivals, in order of time.
pub fn Spotter.finish(take self) -> List<List<Arrival>> {
  for edit watch in @watches { watch.end_pass() }
  @watches.map(watch => watch.arrivals)
}
