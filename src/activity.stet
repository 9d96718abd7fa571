// Measures how much of a column differs from the empty track.
//
// Nearly all of a capture is the empty track and noise. So a batch of columns is first boiled down
// to its Envelope, and single columns are only compared where that strays from the background.
part proofs/activity

import masks
import ./capture { record_at, stamp_size }
import ./pixels { vector_size }

// The empty track is learned from this many columns at the start of a capture.
pub const learning_columns = 31

// A column is compared a *group* of rows at a time, whose reds fill one vector.
pub const group_rows = vector_size
const group_size = 3 * group_rows

// Each level's lowest and highest value in some columns.
pub type Envelope { lowest: List<u8> = [], highest: List<u8> = [] }

pub spec fn Envelope.holds(self, column: [u8]) -> Bool {
  @lowest.size == column.size
    and @highest.size == column.size
    and every at, level in column { @lowest[at] <= level <= @highest[at] }
}

// Whether it holds the column of each whole record.
pub spec fn Envelope.encloses(self, records: [u8]) -> Bool {
  every n in 0..records.size / @record_size() {
    @holds(record_at(records, @record_size(), n)[stamp_size..])
  }
}

pub fn Envelope.record_size(self) -> Size { stamp_size + @lowest.size }

pub fn Envelope.new() -> Envelope { Envelope {} }

// Makes this the envelope of `records`, which are one or more whole ones.
pub fn Envelope.enclose(edit self, records: [u8], record_size: Size) {
  require record_size > stamp_size, records.size >= record_size
  claim @record_size() == record_size and @encloses(records)

  @lowest.clear()
  @lowest.extend(records[stamp_size..record_size])
  @highest.clear()
  @highest.extend(@lowest)

  // Four at a time, so that the envelope isn't loaded and stored for each. The last may repeat.
  last = records.size - record_size
  spec var done = 1
  for at in record_size..records.size by 4 * record_size {
    invariant at == done * record_size and done >= 1
    invariant every n in 0..min(done, records.size / record_size) {
      @holds(record_at(records, record_size, n)[stamp_size..])
    }

    spec done += 4
    widen(
      edit @lowest,
      edit @highest,
      records[at..][stamp_size..record_size],
      records[min(at + record_size, last)..][stamp_size..record_size],
      records[min(at + 2 * record_size, last)..][stamp_size..record_size],
      records[min(at + 3 * record_size, last)..][stamp_size..record_size],
    )
  }
}

simd fn widen(edit lowest: [u8], edit highest: [u8], a: [u8], b: [u8], c: [u8], d: [u8]) {
  require highest.size == lowest.size
  require a.size == lowest.size, b.size == lowest.size, c.size == lowest.size, d.size == lowest.size
  claim every at in 0..lowest.size {
    lowest[at] == min((old lowest)[at], min(min(a[at], b[at]), min(c[at], d[at])))
      and highest[at] == max((old highest)[at], max(max(a[at], b[at]), max(c[at], d[at])))
  }

  for at in 0..lowest.size {
    lowest[at] = min(lowest[at], min(min(a[at], b[at]), min(c[at], d[at])))
    highest[at] = max(highest[at], max(max(a[at], b[at]), max(c[at], d[at])))
  }
}

// The empty track, as red, green, blue triples like a column. A pixel has *changed* if one of its
// colors is more than `tolerance` from the background's.
pub type Background {
  pub readonly levels: List<u8>,
  pub readonly tolerance: u8,
  suspects: List<Size> = [],        // the groups in which a column of the envelope may have changed
  pub readonly changed: List<u32>,  // a bit for each changed row of the last column compared
}
  claim @changed.size == @levels.size.ceil_div(group_size)
  claim every i, group in @suspects {
    group < @changed.size and every before in 0..i { @suspects[before] < group }
  }

  claim every group, rows in @changed { rows == 0 or @suspects.has(group) }

spec fn level_differs(column: [u8], track: [u8], tolerance: Int, at: Int) -> Bool {
  0 <= at < min(column.size, track.size) and (Int(column[at]) - Int(track[at])).abs() > tolerance
}

spec fn has_changed(column: [u8], track: [u8], tolerance: Int, row: Int) -> Bool {
  level_differs(column, track, tolerance, 3 * row)
    or level_differs(column, track, tolerance, 3 * row + 1)
    or level_differs(column, track, tolerance, 3 * row + 2)
}

// How many of a column's pixels have changed.
pub spec fn true_activity(column: [u8], track: [u8], tolerance: Int) -> Int {
  changed_count(column, track, tolerance, column.size.ceil_div(3))
}

spec fn changed_count(column: [u8], track: [u8], tolerance: Int, rows: Int) -> Int {
  range_list(0, rows).count(row => has_changed(column, track, tolerance, row))
}

// Outside the suspects, nothing within the envelope is far from the background.
pub spec fn Background.is_narrowed_to(self, envelope: Envelope) -> Bool {
  every at in 0..@levels.size {
    @suspects.has(at / group_size)
      or not is_stray(envelope.lowest, envelope.highest, @levels, @tolerance, at)
  }
}

spec fn is_stray(lowest: [u8], highest: [u8], empty: [u8], tolerance: Int, at: Int) -> Bool {
  0 <= at < min(empty.size, min(lowest.size, highest.size))
    and (lowest[at] < empty[at] - tolerance or highest[at] > empty[at] + tolerance)
}

// No change in this column would be overlooked.
pub spec fn Background.is_ready_for(self, column: [u8]) -> Bool {
  column.size == @levels.size and every at in 0..column.size {
    @suspects.has(at / group_size) or not level_differs(column, @levels, @tolerance, at)
  }
}

// Each level is the one that would be in the middle if the columns' were sorted.
pub spec fn are_medians(levels: [u8], columns: [[u8]]) -> Bool {
  levels.size == columns.first()?.size and every at, level in levels {
    count_below(columns, at, level) <= columns.size / 2 < count_below(columns, at, level + 1)
  }
}

spec fn count_below(columns: [[u8]], at: Int, level: Int) -> Int {
  columns.count(column => 0 <= at < column.size and column[at] < level)
}

// Takes each level's median, so that noise or a passing insect doesn't count.
pub fn Background.learn(columns: [[u8]], tolerance: u8) -> Background {
  require 0 < columns.size <= learning_columns
  proved require every column in columns { column.size == columns[0].size }
  claim result.tolerance == tolerance and are_medians(result.levels, columns)

  levels = medians(columns)
  Background { levels, tolerance, changed: List.filled(levels.size.ceil_div(group_size), u32(0)) }
}

// A median is the largest level that at most half of the samples are below. All of them are found
// together, a bit at a time from the top.
simd fn medians(columns: [[u8]]) -> List<u8> {
  require columns.size <= learning_columns
  proved require every column in columns { column.size == columns[0].size }
  claim are_medians(result, columns)

  var levels = List.filled(columns[0].size, u8(0)), below = List.filled(columns[0].size, u8(0))
  half = u8(columns.size / 2)
  for round, bit in [u8(128), 64, 32, 16, 8, 4, 2, 1] {
    // Each median is at least its level, and less than `span` above it.
    spec span = [256, 128, 64, 32, 16, 8, 4, 2, 1][round]

    invariant levels.size == columns[0].size and below.size == levels.size
    invariant every at, level in levels {
      level % span == 0
        and count_below(columns, at, level) <= half < count_below(columns, at, level + span)
    }

    prove every level in levels {
      (level | bit) == level + bit and level % bit == 0 and (level + bit) % bit == 0
    } by {
      cases round
    }

    below.fill(0)
    for n, column in columns {
      invariant every at, count in below {
        count == count_below(columns[..n], at, levels[at] + bit)
      }

      for at, edit count in below { count += u8(column[at] < (levels[at] | bit)) }
    }

    for at, edit level in levels {
      level |= if below[at] <= half { bit } else { 0 }
    }
  }

  levels
}

// Gets ready to compare the columns that are within `envelope`.
pub simd fn Background.narrow_to(edit self, envelope: Envelope) {
  claim @is_narrowed_to(envelope)
  claim @levels == old @levels and @tolerance == old @tolerance

  @changed.fill(0)
  @suspects.clear()
  whole = @levels.size / group_size
  for group in 0..whole {
    // A group is only passed over if none of its levels strays.
    invariant every at in 0..group * group_size {
      @suspects.has(at / group_size)
        or not is_stray(envelope.lowest, envelope.highest, @levels, @tolerance, at)
    }

    at = group * group_size
    (lowest, highest) = (envelope.lowest[at..][..group_size], envelope.highest[at..][..group_size])
    if strays(lowest, highest, @levels[at..][..group_size], @tolerance) { @suspects.push(group) }
  }

  at = whole * group_size
  if strays(envelope.lowest[at..], envelope.highest[at..], @levels[at..], @tolerance) {
    @suspects.push(whole)
  }
}

inline fn strays(lowest: [u8], highest: [u8], empty: [u8], tolerance: u8) -> Bool {
  require lowest.size == empty.size, highest.size == empty.size
  claim result == any at in 0..empty.size { is_stray(lowest, highest, empty, tolerance, at) }

  var farthest: u8 = 0
  for k in 0..empty.size {
    farthest =
      max(farthest, max(empty[k].saturating_sub(lowest[k]), highest[k].saturating_sub(empty[k])))
  }

  farthest > tolerance
}

// Returns how many of a column's pixels have changed, which is its *activity*.
pub fn Background.compare(edit self, column: [u8]) -> Size {
  proved require @is_ready_for(column)
  claim result == true_activity(column, @levels, @tolerance)
  claim @levels == old @levels and @tolerance == old @tolerance and @suspects == old @suspects

  if @suspects.is_empty() { 0 } else { @compare_suspects(column) }
}

simd fn Background.compare_suspects(edit self, column: [u8]) -> Size {
  proved require @is_ready_for(column)
  claim result == true_activity(column, @levels, @tolerance)
  claim @levels == old @levels and @tolerance == old @tolerance and @suspects == old @suspects

  var activity: Size = 0
  spec var done = 0
  for i, group in @suspects {
    invariant done == if i == 0 { 0 } else { @suspects[i - 1] + 1 }
    invariant activity == changed_count(column, @levels, @tolerance, group_rows * done)

    proof count_skips(column, @levels, @tolerance, group_rows * done, group_rows * group)
    at = group * group_size
    rows = if at + group_size <= column.size {
      changed_rows(column[at..][..group_size], @levels[at..][..group_size], @tolerance)
    } else {
      changed_rows(padded(column[at..]), padded(@levels[at..]), @tolerance)
    }

    proof count_adds_group(column, @levels, @tolerance, group_rows * group, rows)
    @changed[group] = rows
    activity += rows.count_ones()
    spec done = group + 1
  }

  spec height = column.size.ceil_div(3)
  proof count_skips(
    column,
    @levels,
    @tolerance,
    min(group_rows * done, height),
    max(group_rows * done, height),
  )

  activity
}

inline fn padded(short: [u8]) -> [u8; group_size] {
  claim every at in 0..group_size {
    result[at] == if at < short.size { short[at] } else { 0 }
  }

  var whole = [u8(0); group_size]
  whole[..short.size].copy_from(short)
  whole
}

// Returns a bit for each changed row of a group.
inline fn changed_rows(seen: [u8], empty: [u8], tolerance: u8) -> u32 {
  require seen.size == group_size, empty.size == group_size
  claim every row in 0..group_rows {
    has_bit32(result, row) == has_changed(seen, empty, tolerance, row)
  }

  var apart = [u8(0); group_size]
  for k in 0..group_size { apart[k] = max(seen[k], empty[k]) - min(seen[k], empty[k]) }
  (red, green, blue) = pixels.separate_group(apart)
  masks.bitmask_x32(k => max(red[k], max(green[k], blue[k])) > tolerance)
}

// Moves each level one step toward that of an empty column, to keep up with the daylight.
// `envelope` is that of the columns that are still to be compared.
pub fn Background.follow(edit self, column: [u8], envelope: Envelope) {
  claim @is_narrowed_to(envelope) and @tolerance == old @tolerance
  claim is_step_toward(old @levels, @levels, column)

  step_toward(edit @levels, column)
  @narrow_to(envelope)
}

// Each level has moved by one toward the column's, unless they were equal.
pub spec fn is_step_toward(before: [u8], after: [u8], column: [u8]) -> Bool {
  after.size == before.size
    and column.size == before.size
    and every at, level in before { after[at] == level + (Int(column[at]) - Int(level)).sign() }
}

simd fn step_toward(edit levels: [u8], column: [u8]) {
  require column.size == levels.size
  claim is_step_toward(old levels, levels, column)

  for at, edit level in levels {
    level = column[at].clamp(level.saturating_sub(1), level.saturating_add(1))
  }
}
