// The vector kernels that rearrange pixels. pixels.tests has a plain version of each.

pub const vector_size = 32

// A column is painted in *bands* of 16 red, green, blue triples.
pub const band_rows = 16
pub const band_size = 3 * band_rows

// The most columns that `transpose` takes.
pub const max_width = 256

// A *plane* is one color of one row.
const plane_size = max_width + vector_size
pub const planes_size = band_size * plane_size

type Vector = [u8; vector_size]

pub table Color {
  red
  green
  blue
}

pub fn band_count(height: Size) -> Size { height.ceil_div(band_rows) }

// Separates a vector's worth of red, green, blue triples.
pub inline fn separate_group(rgb: [u8]) -> (Vector, Vector, Vector) {
  require rgb.size == 3 * vector_size

  var red = [u8(0); vector_size], green = [u8(0); vector_size], blue = [u8(0); vector_size]
  for k in 0..vector_size {
    red[k] = rgb[3 * k]
    green[k] = rgb[3 * k + 1]
    blue[k] = rgb[3 * k + 2]
  }

  (red, green, blue)
}

// Writes the first band of each column, then the second of each, and so on. The last is padded
// with zeros.
pub simd fn cut_into_bands(columns: [[u8]], edit bands: [u8]) {
  require columns.size > 0, bands.size == columns.size * columns[0].size.round_up(band_size)

  whole = columns[0].size / band_size
  for first in 0..columns.size by 4 {
    some_columns = columns[first..min(first + 4, columns.size)]
    for band in 0..whole {
      for i, column in some_columns {
        edit to = bands[(band * columns.size + first + i) * band_size..][..band_size]
        to.copy_from(column[band * band_size..][..band_size])
      }
    }
  }

  rest = columns[0].size % band_size
  if rest == 0 { return }
  edit last = bands[whole * columns.size * band_size..]
  last.fill(0)
  for x, column in columns {
    last[x * band_size..][..rest].copy_from(column[whole * band_size..])
  }
}

// Interleaves 8 bytes of `a` with 8 of `b`, in each half of the vector. It's one instruction.
inline fn zip(a: Vector, b: Vector, first: Int) -> Vector {
  require first == 0 or first == 8

  var zipped = [u8(0); vector_size]
  for k in 0..vector_size {
    from = k / 16 * 16 + first + k % 16 / 2
    zipped[k] = if k % 2 == 0 { a[from] } else { b[from] }
  }

  zipped
}

// Think of a byte's vector and its place in a half as two 4-bit numbers side by side. This rotates
// those 8 bits by one, so doing it four times swaps the numbers, which transposes both halves.
inline fn shuffle(tile: [Vector; 16]) -> [Vector; 16] {
  var shuffled = [[u8(0); vector_size]; 16]
  for i in 0..8 {
    shuffled[2 * i] = zip(tile[i], tile[i + 8], 0)
    shuffled[2 * i + 1] = zip(tile[i], tile[i + 8], 8)
  }

  shuffled
}

// Turns 16 levels from each of 32 columns into 16 vectors, with a level from each column.
inline fn transpose_tile(levels: [u8]) -> [Vector; 16] {
  require levels.size >= 31 * band_size + 16

  var tile = [[u8(0); vector_size]; 16]
  for i in 0..16 {
    for k in 0..vector_size { tile[i][k] = levels[(i + k / 16 * 16) * band_size + k % 16] }
  }

  shuffle(shuffle(shuffle(shuffle(tile))))
}

inline fn reversed(vector: Vector) -> Vector {
  var flipped = [u8(0); vector_size]
  for k in 0..vector_size { flipped[k] = vector[vector_size - 1 - k] }
  flipped
}

// How many bytes `transpose` reads, since it takes whole vectors of columns.
pub fn padded_size(width: Size) -> Size { width.round_up(vector_size) * band_size }

// Lays one band of each of `width` columns side by side, from right to left if `is_reversed`. Each
// level of a band becomes a plane, so this also separates the colors.
pub simd fn transpose(band: [u8], width: Size, is_reversed: Bool, edit planes: [u8]) {
  require width <= max_width, band.size >= padded_size(width), planes.size == planes_size

  for x in 0..width by vector_size {
    for level in 0..band_size by 16 {
      turned = transpose_tile(band[x * band_size + level..])
      at = if is_reversed { max_width - vector_size - x } else { x }
      edit to = planes[level * plane_size + at..][..15 * plane_size + vector_size]
      if is_reversed {
        for i in 0..16 { store(edit to, i * plane_size, reversed(turned[i])) }
      } else {
        for i in 0..16 { store(edit to, i * plane_size, turned[i]) }
      }
    }
  }
}

inline fn store(edit bytes: [u8], at: Size, vector: Vector) {
  require at + vector_size <= bytes.size

  for k in 0..vector_size { bytes[at + k] = vector[k] }
}

// Finds a plane in what `transpose` wrote.
pub inline fn plane(planes: [u8], width: Size, is_reversed: Bool, row: Size, color: Color) -> [u8] {
  first = if is_reversed { max_width - width } else { 0 }
  planes[(3 * row + Int(color)) * plane_size + first..][..width]
}

// Joins a row's three colors into triples again.
pub simd fn weave(red: [u8], green: [u8], blue: [u8], edit rgb: [u8]) {
  require green.size == red.size, blue.size == red.size, rgb.size == 3 * red.size

  for x in 0..red.size {
    rgb[3 * x] = red[x]
    rgb[3 * x + 1] = green[x]
    rgb[3 * x + 2] = blue[x]
  }
}
