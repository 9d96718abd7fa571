// What the kernels' loops have done so far.
part of pixels

// The first `count` bands of column `x` are in their places.
spec fn is_cut(bands: [u8], columns: [[u8]], x: Int, count: Int) -> Bool {
  0 <= x < columns.size and every at in 0..count * band_size {
    banded_level(bands, columns.size, x, at) == columns[x].get(at)
  }
}

// No two bands are in the same place.
proof fn places_differ(width: Int, band: Int, x: Int) {
  require 0 <= x < width
  claim every other_band: Int {
    every other_x in 0..width {
      if other_band * width + other_x == band * width + x { other_band == band and other_x == x }
    }
  }
}

// The first `count` vectors of the tile are each at the start of a plane, and the rest is as it
// was.
spec fn has_stored(
  before: [u8],
  after: [u8],
  tile: [Vector; 16],
  is_reversed: Bool,
  count: Int,
) -> Bool {
  after.size == before.size and every at in 0..after.size {
    after[at]
      == if at / plane_size < min(count, 16) and at % plane_size < vector_size {
        tile[at / plane_size][
          if is_reversed { vector_size - 1 - at % plane_size } else { at % plane_size }
        ]
      } else {
        before[at]
      }
  }
}
