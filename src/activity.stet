// Measures how much of a column differs from the empty track.
import masks
import ./pixels { Vector, band_rows, band_size, load }

// The empty track is learned from this many columns at the start of a capture.
pub const learning_columns = 31

// The empty track, in bands like a column.
pub type Background { levels: List<u8> }

// Takes each level's median, so that noise or a passing insect doesn't count. `columns` holds the
// camera's red, green, blue triples.
pub fn Background.learn(columns: [[u8]]) -> Background {
  require columns.size > 0

  var samples = List<u8>(), medians = List<u8>()
  for at in 0..columns[0].size {
    samples.clear()
    for column in columns { samples.push(column[at]) }
    samples.sort()
    medians.push(samples[samples.size / 2])
  }

  var levels = List.filled(medians.size.round_up(band_size), u8(0))
  pixels.separate(medians, edit levels)
  Background { levels }
}

// A pixel has *changed* if one of its colors is more than `tolerance` from the background's. Sets a
// bit in `changed` for each such row, and returns how many there are, which is the *activity*.
pub simd fn Background.compare(self, column: [u8], tolerance: u8, edit changed: [u32]) -> Size {
  require column.size == @levels.size, column.size == changed.size * band_size

  var activity: Size = 0
  for band, edit mask in changed {
    at = band * band_size
    (seen, empty) = (column[at..at + band_size], @levels[at..at + band_size])
    red = distance(load(seen, 0), load(empty, 0))
    green = distance(load(seen, band_rows), load(empty, band_rows))
    blue = distance(load(seen, 2 * band_rows), load(empty, 2 * band_rows))
    mask = masks.bitmask_x32(k => max(red[k], max(green[k], blue[k])) > tolerance)
    activity += mask.count_ones()
  }

  activity
}

inline fn distance(a: Vector, b: Vector) -> Vector {
  var apart = [u8(0); band_rows]
  for k in 0..band_rows { apart[k] = max(a[k], b[k]) - min(a[k], b[k]) }
  apart
}

// Moves each level one step toward that of an empty column, to keep up with the daylight.
pub simd fn Background.follow(edit self, column: [u8]) {
  require column.size == @levels.size

  for at, edit level in @levels {
    level = column[at].clamp(level.saturating_sub(1), level.saturating_add(1))
  }
}
