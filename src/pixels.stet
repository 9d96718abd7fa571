// The vector kernels that rearrange pixels. pixels.tests has a plain version of each.

pub const vector_size = 32

// A column is painted in *bands* of 16 red, green, blue triples.
pub const band_rows = 16
pub const band_size = 3 * band_rows

// The most columns that `transpose` takes.
pub const max_width = 256

// A *plane* is one color of one row.
const plane_size = max_width + vector_size
pub const planes_size = band_size * plane_size

type Vector = [u8; vector_size]

pub table Color {
  red
  green
  blue
}

pub fn band_count(height: Size) -> Size { height.ceil_div(band_rows) }

// Separates a vector's worth of red, green, blue triples.
pub inline fn separate_group(rgb: [u8]) -> (Vector, Vector, Vector) {
  require rgb.size == 3 * vector_size

  var red = [u8(0); vector_size], green = [u8(0); vector_size], blue = [u8(0); vector_size]
  for k in 0..vector_size {
    red[k] = rgb[3 * k]
    green[k] = rgb[3 * k + 1]
    blue[k] = rgb[3 * k + 2]
  }

  (red, green, blue)
}

// Finds a level of column `x`, among the bands of `width` columns.
pub spec fn banded_level(bands: [u8], width: Int, x: Int, at: Int) -> u8? {
  bands.get((at / band_size * width + x) * band_size + at % band_size)
}

// Writes the first band of each column, then the second of each, and so on. The last is padded
// with zeros.
pub simd fn cut_into_bands(columns: [[u8]], edit bands: [u8]) {
  require columns.size > 0, bands.size == columns.size * columns[0].size.round_up(band_size)
  proved require every column in columns { column.size == columns[0].size }
  claim every x, column in columns {
    every at, level in column { banded_level(bands, columns.size, x, at) == level }
  }

  whole = columns[0].size / band_size
  for first in 0..columns.size by 4 {
    invariant every x in 0..min(first, columns.size) { is_cut(bands, columns, x, whole) }

    some_columns = columns[first..min(first + 4, columns.size)]
    for band in 0..whole {
      invariant every x in 0..first + some_columns.size {
        is_cut(bands, columns, x, if x < first { whole } else { band })
      }

      for i, column in some_columns {
        invariant every x in 0..first + some_columns.size {
          is_cut(
            bands,
            columns,
            x,
            if x < first { whole } else if x < first + i { band + 1 } else { band },
          )
        }

        edit to = bands[(band * columns.size + first + i) * band_size..][..band_size]
        to.copy_from(column[band * band_size..][..band_size])
      }
    }
  }

  rest = columns[0].size % band_size
  if rest == 0 { return }
  edit last = bands[whole * columns.size * band_size..]
  last.fill(0)
  for x, column in columns {
    invariant every done in 0..x {
      every k in 0..rest {
        last[done * band_size + k] == columns[done][whole * band_size + k]
      }
    }

    last[x * band_size..][..rest].copy_from(column[whole * band_size..])
  }

  prove every x in 0..columns.size { is_cut(bands, columns, x, whole) }
}

// The first `count` bands of column `x` are in their places.
spec fn is_cut(bands: [u8], columns: [[u8]], x: Int, count: Int) -> Bool {
  0 <= x < columns.size and every at in 0..count * band_size {
    banded_level(bands, columns.size, x, at) == columns[x].get(at)
  }
}

// Interleaves 8 bytes of `a` with 8 of `b`, in each half of the vector. It's one instruction.
inline fn zip(a: Vector, b: Vector, first: Int) -> Vector {
  require first == 0 or first == 8
  claim every k in 0..vector_size {
    result[k] == (if k % 2 == 0 { a } else { b })[k / 16 * 16 + first + k % 16 / 2]
  }

  var zipped = [u8(0); vector_size]
  for k in 0..vector_size {
    from = k / 16 * 16 + first + k % 16 / 2
    zipped[k] = if k % 2 == 0 { a[from] } else { b[from] }
  }

  zipped
}

// Think of a byte's vector and its place in a half as two 4-bit numbers side by side. This rotates
// those 8 bits by one, so doing it four times swaps the numbers, which transposes both halves.
inline fn shuffle(tile: [Vector; 16]) -> [Vector; 16] {
  claim every i in 0..16 {
    every k in 0..vector_size {
      result[i][k] == tile[k % 2 * 8 + i / 2][k / 16 * 16 + i % 2 * 8 + k % 16 / 2]
    }
  }

  var shuffled = [[u8(0); vector_size]; 16]
  for i in 0..8 {
    shuffled[2 * i] = zip(tile[i], tile[i + 8], 0)
    shuffled[2 * i + 1] = zip(tile[i], tile[i + 8], 8)
  }

  shuffled
}

// Turns 16 levels from each of 32 columns into 16 vectors, with a level from each column.
inline fn transpose_tile(levels: [u8]) -> [Vector; 16] {
  require levels.size >= 31 * band_size + 16
  claim every i in 0..16 {
    every k in 0..vector_size { result[i][k] == levels[k * band_size + i] }
  }

  var tile = [[u8(0); vector_size]; 16]
  for i in 0..16 {
    for k in 0..vector_size { tile[i][k] = levels[(i + k / 16 * 16) * band_size + k % 16] }
  }

  shuffle(shuffle(shuffle(shuffle(tile))))
}

inline fn reversed(vector: Vector) -> Vector {
  claim every k in 0..vector_size { result[k] == vector[vector_size - 1 - k] }

  var flipped = [u8(0); vector_size]
  for k in 0..vector_size { flipped[k] = vector[vector_size - 1 - k] }
  flipped
}

// How many bytes `transpose` reads, since it takes whole vectors of columns.
pub fn padded_size(width: Size) -> Size { width.round_up(vector_size) * band_size }

// Finds a level of column `x`, in the planes.
pub spec fn turned_level(planes: [u8], is_reversed: Bool, x: Int, level: Int) -> u8? {
  planes.get(level * plane_size + if is_reversed { max_width - 1 - x } else { x })
}

// The first `count` levels of column `x` are each in their plane.
pub spec fn is_turned(planes: [u8], band: [u8], is_reversed: Bool, x: Int, count: Int) -> Bool {
  every level in 0..count {
    turned_level(planes, is_reversed, x, level) == band.get(x * band_size + level)
  }
}

// Lays one band of each of `width` columns side by side, from right to left if `is_reversed`. Each
// level of a band becomes a plane, so this also separates the colors.
pub simd fn transpose(band: [u8], width: Size, is_reversed: Bool, edit planes: [u8]) {
  require width <= max_width, band.size >= padded_size(width), planes.size == planes_size
  claim every x in 0..width { is_turned(planes, band, is_reversed, x, band_size) }

  for x in 0..width by vector_size {
    invariant x % vector_size == 0 and planes.size == planes_size

    for level in 0..band_size by 16 {
      invariant level % 16 == 0 and level <= band_size
      invariant every done in 0..x + vector_size {
        is_turned(planes, band, is_reversed, done, if done < x { band_size } else { level })
      }

      turned = transpose_tile(band[x * band_size + level..])
      at = if is_reversed { max_width - vector_size - x } else { x }
      store_tile(edit planes, level, at, turned, is_reversed)
    }
  }
}

// Puts the vectors in 16 planes from `first` on, at `at` in each.
inline fn store_tile(
  edit planes: [u8],
  first: Size,
  at: Size,
  tile: [Vector; 16],
  is_reversed: Bool,
) {
  proved require planes.size == planes_size, first + 16 <= band_size, at + vector_size <= max_width
  claim every level in 0..band_size {
    every place in 0..max_width {
      planes[level * plane_size + place]
        == if first <= level < first + 16 and at <= place < at + vector_size {
          tile[level - first][if is_reversed { vector_size - 1 - (place - at) } else { place - at }]
        } else {
          (old planes)[level * plane_size + place]
        }
    }
  }

  edit to = planes[first * plane_size + at..][..15 * plane_size + vector_size]
  if is_reversed {
    for i in 0..16 { store(edit to, i * plane_size, reversed(tile[i])) }
  } else {
    for i in 0..16 { store(edit to, i * plane_size, tile[i]) }
  }
}

inline fn store(edit bytes: [u8], at: Size, vector: Vector) {
  require at + vector_size <= bytes.size
  claim every i in 0..bytes.size {
    bytes[i] == if at <= i < at + vector_size { vector[i - at] } else { (old bytes)[i] }
  }

  for k in 0..vector_size { bytes[at + k] = vector[k] }
}

// Finds a plane in what `transpose` wrote.
pub inline fn plane(planes: [u8], width: Size, is_reversed: Bool, row: Size, color: Color) -> [u8] {
  first = if is_reversed { max_width - width } else { 0 }
  planes[(3 * row + Int(color)) * plane_size + first..][..width]
}

// Joins a row's three colors into triples again.
pub simd fn weave(red: [u8], green: [u8], blue: [u8], edit rgb: [u8]) {
  require green.size == red.size, blue.size == red.size, rgb.size == 3 * red.size
  claim every x in 0..red.size {
    rgb[3 * x] == red[x] and rgb[3 * x + 1] == green[x] and rgb[3 * x + 2] == blue[x]
  }

  for x in 0..red.size {
    rgb[3 * x] = red[x]
    rgb[3 * x + 1] = green[x]
    rgb[3 * x + 2] = blue[x]
  }
}
