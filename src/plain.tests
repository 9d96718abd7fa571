// A plain version of the `picture` command, a pixel at a time, and races to compare the two on.
import random
import ./capture { Stamp }
import ./samples { Delivered, encode, gun, steady_columns }
import ./timetable { Slot }

// A capture, and the options that it's run with. `color` is 0 for red, 1 for green and 2 for blue.
pub data Race {
  height: capture.Height,
  columns: List<Delivered>,
  tolerance: Int,
  threshold: Int,
  margin: Int,
  lanes: Int,
  after_ms: Int,
  is_leftward: Bool,
  color: Int?,
  suggests_all: Bool = false,
}

pub fn Race.capture(self) -> List<u8> { encode(@columns) }

pub fn Race.first(self, count: Int) -> Race { Race { ..self, columns: @columns[..count] } }

// The same columns from a camera that takes one every `period_ns`, from the gun on.
pub fn Race.slowed(take self, period_ns: u64) -> Race {
  for edit column in @columns { column.stamp.time = gun + column.stamp.counter * period_ns }
  self
}

// The time of the column at this position, as a message gives it.
pub fn Race.seconds_at(self, at: Int) -> Text {
  ns = Int(@columns[at].stamp.time) - Int(gun)
  sign = if ns < 0 { "-" } else { "" }
  "{sign}{ns.abs() / 1_000_000_000}.{(ns.abs() % 1_000_000_000).zero_pad(9)}"
}

pub type Flaw = one_byte | all_but_a_byte | same_counter | same_time | zeros

// Returns the capture with one more column, which has the flaw, and what's said of that. Unless
// it's cut short, `more` columns follow it, which are in order but look nothing like the track.
pub fn Race.damaged(self, flaw: Flaw, more: Int) -> (List<u8>, Text) {
  var columns = @columns
  (offset, last) = (@capture().size, @columns[@columns.size - 1].stamp)
  rgb = @columns[0].rgb.map(level => level ^ 0x80)
  for n in 1..=1 + more {
    var stamp = Stamp { counter: last.counter + u64(n), time: last.time + u64(n) }
    if n == 1 and flaw is :same_counter { stamp.counter = last.counter }
    if n == 1 and flaw is :same_time { stamp.time = last.time }
    if n == 1 and flaw is :zeros { stamp = Stamp { counter: 0, time: 0 } }
    columns.push(Delivered { stamp, rgb })
  }

  var bytes = encode(columns)
  if flaw is :one_byte { bytes.truncate(offset + 1) }
  if flaw is :all_but_a_byte { bytes.truncate(offset + 15 + rgb.size) }
  message = match flaw {
    :one_byte | :all_but_a_byte => "the column at byte {offset} is cut short"
    :same_counter | :zeros => "the counter at byte {offset} isn't above the one before"
    :same_time => "the timestamp at byte {offset} isn't after the one before"
  }

  (bytes, message)
}

pub fn Race.options(self) -> Text {
  direction = if @is_leftward { "left" } else { "right" }
  color = if @color is some(at) { " --color {["red", "green", "blue"][at]}" } else { "" }
  all_option = if @suggests_all { " --all" } else { "" }
  "--tolerance {@tolerance} --threshold {@threshold} --margin {@margin} --lanes {@lanes}"
    + " --after {@after_ms}ms --direction {direction}{color}{all_option}"
}

// The light drifts and the noise comes close to the tolerance, so one level of error in the
// background changes the picture.
pub fn any_race(seed: u32) -> Race {
  var rng = random.new(Int(seed))
  height = one_of(edit rng, [1, 2, 5, 16, 17, 32, 33, 70])
  count = 1 + rng.below(one_of(edit rng, [40, 12_000 / max(height, 6), 12_000 / max(height, 6)]))
  tolerance = one_of(edit rng, [0, 2, 2, 6, 32, 255])
  grain = one_of(edit rng, [0, tolerance / 2, tolerance / 2, min(tolerance, 40)])
  (drift, bustle) = (rng.below(3) - 1, one_of(edit rng, [8, 100, 600]))
  track = List.filled_by(3 * height, _ => one_of(edit rng, [0, 90, 200, 255]))

  var columns = List<Delivered>(), counter = rng.below(3), top = 0, bottom = 0
  for n in 0..count {
    counter += if rng.below(2 * bustle) == 0 { one_of(edit rng, [2, 4, 100, 600]) } else { 1 }
    if top < bottom and rng.below(8) == 0 {
      bottom = top + rng.below(height - top + 1) * rng.below(2)
    } else if rng.below(bustle) == 0 {
      top = rng.below(height)
      bottom = top + 1 + rng.below(height - top)
    }

    rgb = List.filled_by(3 * height, at => {
      level = track[at] + drift * n / 200 + rng.below(2 * grain + 1) - grain
      u8(if top <= at / 3 < bottom { rng.below(256) } else { level.clamp(0, 255) })
    })

    stamp = Stamp { counter: u64(counter), time: u64(Int(gun) + (counter - 20) * 1_000_000) }
    columns.push(Delivered { stamp, rgb })
  }

  Race {
    height,
    columns,
    tolerance,
    threshold: one_of(edit rng, [0, 1, 1, 2, height / 2 + 1]),
    margin: one_of(edit rng, [1, 3, 40, 300]),
    lanes: 1 + rng.below(min(height, 8)),
    after_ms: one_of(edit rng, [0, 0, 150]),
    is_leftward: rng.below(2) == 0,
    color: if rng.below(4) == 0 { rng.below(3) } else { none },
  }
}

// Takes how many of its 40 rows each lane has covered in each column, after 31 that are empty. Two
// rows are the fewest that aren't clear. The camera takes a column every 20 ms.
pub fn covered_race(lanes: [List<Int>], threshold: Int, margin: Int) -> Race {
  count = lanes.map(covered => covered.size).max() else panic("there's a lane")
  columns = List.filled_by(31 + count, n => Delivered {
    stamp: Stamp { counter: u64(n), time: gun + u64(n) * 20_000_000 },
    rgb: lanes.flat_map(covered => {
      List.filled_by(3 * 40, at => u8(if at / 3 < (covered.get(n - 31) else 0) { 0 } else { 200 }))
    }),
  })

  Race {
    ..quiet_race(0, [], margin),
    height: 40 * lanes.size,
    columns,
    threshold,
    lanes: lanes.size,
  }
}

// Much of what's on the line is below the threshold, so a seam may or may not hide a clear lane.
pub fn faint_race(seed: u32) -> Race {
  var rng = random.new(Int(seed))
  var lanes = List.filled(1 + rng.below(3), List<Int>())
  for edit covered in lanes {
    while covered.size < 300 {
      rows = one_of(edit rng, [0, 1, 2, 2, 3, 3, 10, 40])
      covered.grow_by(one_of(edit rng, [1, 1, 4, 15]), rows)
    }
  }

  Race {
    ..covered_race(lanes, one_of(edit rng, [3, 10, 20]), one_of(edit rng, [1, 2, 5])),
    after_ms: one_of(edit rng, [0, 0, 2000]),
    suggests_all: rng.below(4) > 0,
  }
}

// The line is empty but for the columns in `active`. Neighbors never have the same pixels.
pub fn quiet_race(count: Int, active: [Int], margin: Int) -> Race {
  columns = steady_columns(count, n => {
    [u8(if active.has(n) { 0 } else { 200 }), u8(n % 23), u8(n % 29)]
  })

  Race {
    height: 1,
    columns,
    tolerance: 32,
    threshold: 1,
    margin,
    lanes: 1,
    after_ms: 0,
    is_leftward: false,
    color: none,
  }
}

fn one_of(edit rng: random.Rng, choices: [Int]) -> Int { choices[rng.below(choices.size)] }

// For each column, which of its rows differ from the empty track.
fn Race.changed_rows(self) -> List<List<Bool>> {
  opening = @columns.first_items(31)
  var track = List.filled_by(3 * @height, at => {
    opening.map(column => Int(column.rgb[at])).sorted()[opening.size / 2]
  })

  var changed = List<List<Bool>>(), empty_count = 0
  for column in @columns {
    rows = List.filled_by(@height, row => {
      [0, 1, 2].any(c => (Int(column.rgb[3 * row + c]) - track[3 * row + c]).abs() > @tolerance)
    })

    if rows.count(row => row) < @threshold {
      empty_count += 1
      if empty_count % 256 == 0 {
        for at, edit level in track { level += (Int(column.rgb[at]) - level).sign() }
      }
    }

    changed.push(rows)
  }

  changed
}

fn Race.dropped_before(self, at: Int) -> u64 {
  if at == 0 {
    0
  } else {
    @columns[at].stamp.counter - @columns[at - 1].stamp.counter - 1
  }
}

// The positions of the columns that aren't in the middle of an empty stretch.
fn Race.kept(self, changed: [List<Bool>]) -> List<Int> {
  var kept = List<Int>(), start = 0
  while start < @columns.size {
    var end = start
    while end < @columns.size
        and changed[end].count(row => row) < @threshold
        and (end == start or @dropped_before(end) == 0) {
      end += 1
    }

    end = max(end, start + 1)
    for at in start..end {
      if at - start < @margin or end - at <= @margin { kept.push(at) }
    }

    start = end
  }

  kept
}

fn Race.split_at_long_gaps(self, positions: [Int]) -> List<List<Int>> {
  var runs = List.filled(1, List<Int>())
  for at in positions {
    if @dropped_before(at) > 0
        and @columns[at].stamp.time - @columns[at - 1].stamp.time > 500_000_000 {
      runs.push([])
    }

    runs[runs.size - 1].push(at)
  }

  runs
}

// The positions of three columns of something that's on the line.
data Pass { first: Int, torso: Int, last: Int }

// Takes some columns' positions, and how many of a lane's rows every column covers. Any clear
// column ends a thing, which is then judged by those of its columns that are kept.
fn passes_in(run: [Int], covered: [Int], rows: Int, kept: Set<Int>) -> List<Pass> {
  var passes = List<Pass>(), start = 0
  while start < run.size {
    var end = start
    while end < run.size and 100 * covered[run[end]] >= 5 * rows { end += 1 }
    shown = run[start..end].filter(at => kept.has(at))
    peak = shown.map(at => covered[at]).max() else 0
    if shown.size >= 3 and 100 * peak >= 25 * rows {
      torso = shown.filter(at => 100 * covered[at] >= 66 * peak)[0]
      passes.push(Pass { first: shown[0], torso, last: shown[shown.size - 1] })
    }

    start = end + 1
  }

  passes
}

// `rows` leaves out the ruler, and `suggested` has each row's lane and x.
pub data Expected {
  slots: List<Slot>,
  rows: List<List<u8>>,
  suggested: List<(Int, Int?)>,
  warnings: List<Text>,
}

pub fn Race.expected(self) -> Expected {
  changed = @changed_rows()
  kept = @kept(changed)
  var slots = List<Slot>(), shown = List<List<u8>>()
  for i, at in kept {
    if i > 0 and at > kept[i - 1] + 1 {
      slots.push(:seam(u64(at - kept[i - 1] - 1)))
      shown.push(@dashes([0, 200, 255], 2))
    }

    for _ in 0..Int(min(@dropped_before(at), 64)) {
      slots.push(:gap(@dropped_before(at)))
      shown.push(@dashes([255, 0, 255], 8))
    }

    slots.push(:column(@columns[at].stamp))
    shown.push(@columns[at].rgb)
  }

  if not @is_leftward {
    slots.reverse()
    shown.reverse()
  }

  (first, last) = if @color is some(color) { (color, color) } else { (0, 2) }
  var rows = List.filled(@height, List<u8>())
  for y, edit row in rows {
    for rgb in shown { row.extend(rgb[3 * y + first..3 * y + last + 1]) }
  }

  watched = List
    .filled_by(@columns.size, at => Int(at))
    .filter(at => @columns[at].stamp.time >= Int(gun) + @after_ms * 1_000_000)
  (runs, in_picture) = (@split_at_long_gaps(watched), Set.of(kept))
  passes = List.filled_by(@lanes, lane => {
    (top, bottom) = (lane * @height / @lanes, (lane + 1) * @height / @lanes)
    covered = changed.map(column => Int(column[top..bottom].count(row => row)))
    runs.flat_map(run => passes_in(run, covered, bottom - top, in_picture))
  })

  var expected = Expected { slots, rows, suggested: [], warnings: [] }
  if @suggests_all {
    @suggest_all(passes, edit expected)
  } else {
    @suggest_first(passes, edit expected)
  }

  expected
}

fn Race.is_brief(self, pass: Pass) -> Bool {
  @columns[pass.last].stamp.time - @columns[pass.first].stamp.time <= 2_000_000_000
}

fn Race.suggest_first(self, passes: [List<Pass>], edit expected: Expected) {
  for lane in 1..=@lanes {
    expected.suggested.push((lane, none))
    pass = passes[lane - 1].first() else continue
    if @is_brief(pass) {
      expected.suggested[lane - 1].1 = expected.slots.find(:column(@columns[pass.torso].stamp))
    } else {
      from = @seconds_at(pass.first)
      expected.warnings.push("lane {lane} isn't clear from {from}, so it has no suggestion")
    }
  }
}

fn Race.suggest_all(self, passes: [List<Pass>], edit expected: Expected) {
  for at, column in @columns {
    for lane in 1..=@lanes {
      for pass in passes[lane - 1] {
        if pass.torso == at and @is_brief(pass) {
          expected.suggested.push((lane, expected.slots.find(:column(column.stamp))))
        } else if pass.first == at and not @is_brief(pass) {
          (from, to) = (@seconds_at(pass.first), @seconds_at(pass.last))
          expected.warnings.push("lane {lane} isn't clear from {from} to {to}")
        }
      }
    }
  }
}

fn Race.dashes(self, rgb: [u8; 3], dash_rows: Int) -> List<u8> {
  List.filled_by(3 * @height, at => {
    if at / 3 / dash_rows % 2 == 1 { 0 } else if @color is none { rgb[at % 3] } else { 255 }
  })
}
