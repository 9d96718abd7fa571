// Measures how much of a column differs from the empty track.
//
// Nearly all of a capture is the empty track and noise. So a batch of columns is first boiled down
// to its Envelope, and single columns are only compared where that strays from the background.
import masks
import ./capture { stamp_size }
import ./pixels { vector_size }

// The empty track is learned from this many columns at the start of a capture.
pub const learning_columns = 31

// A column is compared a *group* of rows at a time, whose reds fill one vector.
pub const group_rows = vector_size
const group_size = 3 * group_rows

// Each level's lowest and highest value in some columns.
pub type Envelope { lowest: List<u8> = [], highest: List<u8> = [] }

pub fn Envelope.new() -> Envelope { Envelope {} }

// Makes this the envelope of `records`, which are one or more whole ones.
pub fn Envelope.enclose(edit self, records: [u8], record_size: Size) {
  require record_size > stamp_size, records.size >= record_size

  @lowest.clear()
  @lowest.extend(records[stamp_size..record_size])
  @highest.clear()
  @highest.extend(@lowest)

  // Four at a time, so that the envelope isn't loaded and stored for each. The last may repeat.
  last = records.size - record_size
  for at in record_size..records.size by 4 * record_size {
    widen(
      edit @lowest,
      edit @highest,
      records[at..][stamp_size..record_size],
      records[min(at + record_size, last)..][stamp_size..record_size],
      records[min(at + 2 * record_size, last)..][stamp_size..record_size],
      records[min(at + 3 * record_size, last)..][stamp_size..record_size],
    )
  }
}

simd fn widen(edit lowest: [u8], edit highest: [u8], a: [u8], b: [u8], c: [u8], d: [u8]) {
  require highest.size == lowest.size
  require a.size == lowest.size, b.size == lowest.size, c.size == lowest.size, d.size == lowest.size

  for at in 0..lowest.size {
    lowest[at] = min(lowest[at], min(min(a[at], b[at]), min(c[at], d[at])))
    highest[at] = max(highest[at], max(max(a[at], b[at]), max(c[at], d[at])))
  }
}

// The empty track, as red, green, blue triples like a column. A pixel has *changed* if one of its
// colors is more than `tolerance` from the background's.
pub type Background {
  levels: List<u8>,
  tolerance: u8,
  suspects: List<Size> = [],        // the groups in which a column of the envelope may have changed
  pub readonly changed: List<u32>,  // a bit for each changed row of the last column compared
}

// Takes each level's median, so that noise or a passing insect doesn't count.
pub fn Background.learn(columns: [[u8]], tolerance: u8) -> Background {
  require 0 < columns.size <= learning_columns

  levels = medians(columns)
  Background { levels, tolerance, changed: List.filled(levels.size.ceil_div(group_size), u32(0)) }
}

// A median is the largest level that at most half of the samples are below. All of them are found
// together, a bit at a time from the top.
simd fn medians(columns: [[u8]]) -> List<u8> {
  var levels = List.filled(columns[0].size, u8(0)), below = List.filled(columns[0].size, u8(0))
  half = u8(columns.size / 2)
  for bit in [u8(128), 64, 32, 16, 8, 4, 2, 1] {
    below.fill(0)
    for column in columns {
      for at, edit count in below { count += u8(column[at] < (levels[at] | bit)) }
    }

    for at, edit level in levels {
      level |= if below[at] <= half { bit } else { 0 }
    }
  }

  levels
}

// Gets ready to compare the columns that are within `envelope`.
pub simd fn Background.narrow_to(edit self, envelope: Envelope) {
  @changed.fill(0)
  @suspects.clear()
  whole = @levels.size / group_size
  for group in 0..whole {
    at = group * group_size
    (lowest, highest) = (envelope.lowest[at..][..group_size], envelope.highest[at..][..group_size])
    if strays(lowest, highest, @levels[at..][..group_size], @tolerance) { @suspects.push(group) }
  }

  at = whole * group_size
  if strays(envelope.lowest[at..], envelope.highest[at..], @levels[at..], @tolerance) {
    @suspects.push(whole)
  }
}

inline fn strays(lowest: [u8], highest: [u8], empty: [u8], tolerance: u8) -> Bool {
  require lowest.size == empty.size, highest.size == empty.size

  var farthest: u8 = 0
  for k in 0..empty.size {
    farthest =
      max(farthest, max(empty[k].saturating_sub(lowest[k]), highest[k].saturating_sub(empty[k])))
  }

  farthest > tolerance
}

// Returns how many of a column's pixels have changed, which is its *activity*.
pub fn Background.compare(edit self, column: [u8]) -> Size {
  if @suspects.is_empty() { 0 } else { @compare_suspects(column) }
}

simd fn Background.compare_suspects(edit self, column: [u8]) -> Size {
  var activity: Size = 0
  for group in @suspects {
    at = group * group_size
    rows = if at + group_size <= column.size {
      changed_rows(column[at..][..group_size], @levels[at..][..group_size], @tolerance)
    } else {
      changed_rows(padded(column[at..]), padded(@levels[at..]), @tolerance)
    }

    @changed[group] = rows
    activity += rows.count_ones()
  }

  activity
}

inline fn padded(short: [u8]) -> [u8; group_size] {
  var whole = [u8(0); group_size]
  whole[..short.size].copy_from(short)
  whole
}

// Returns a bit for each changed row of a group.
inline fn changed_rows(seen: [u8], empty: [u8], tolerance: u8) -> u32 {
  require seen.size == group_size, empty.size == group_size

  var apart = [u8(0); group_size]
  for k in 0..group_size { apart[k] = max(seen[k], empty[k]) - min(seen[k], empty[k]) }
  (red, green, blue) = pixels.separate_group(apart)
  masks.bitmask_x32(k => max(red[k], max(green[k], blue[k])) > tolerance)
}

// Moves each level one step toward that of an empty column, to keep up with the daylight.
// `envelope` is that of the columns that are still to be compared.
pub fn Background.follow(edit self, column: [u8], envelope: Envelope) {
  step_toward(edit @levels, column)
  @narrow_to(envelope)
}

simd fn step_toward(edit levels: [u8], column: [u8]) {
  require column.size == levels.size

  for at, edit level in levels {
    level = column[at].clamp(level.saturating_sub(1), level.saturating_add(1))
  }
}
