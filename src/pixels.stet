// The vector kernels that rearrange pixels. pixels.tests has a plain version of each.
//
// A column is kept in *bands* of 32 pixels. A band is 32 reds, 32 greens and then 32 blues, so each
// color fills one vector. The last band is padded with zeros.

pub const vector_size = 32
pub const band_rows = 32
pub const band_size = 3 * band_rows

pub type Vector = [u8; band_rows]

pub table Color {
  red
  green
  blue
}

pub fn band_count(height: Size) -> Size { height.ceil_div(band_rows) }

pub fn banded_size(height: Size) -> Size { band_count(height) * band_size }

// Returns where one color of a pixel is in a banded column.
pub fn position(row: Size, color: Color) -> Size {
  row / band_rows * band_size + Int(color) * band_rows + row % band_rows
}

pub inline fn load(bytes: [u8], at: Size) -> Vector {
  require at + band_rows <= bytes.size

  var vector = [u8(0); band_rows]
  for k in 0..band_rows { vector[k] = bytes[at + k] }
  vector
}

inline fn store(edit bytes: [u8], at: Size, vector: Vector) {
  require at + band_rows <= bytes.size

  for k in 0..band_rows { bytes[at + k] = vector[k] }
}

// Separates a vector's worth of red, green, blue triples.
pub inline fn separate_group(rgb: [u8]) -> (Vector, Vector, Vector) {
  require rgb.size == 3 * vector_size

  var red = [u8(0); vector_size], green = [u8(0); vector_size], blue = [u8(0); vector_size]
  for k in 0..vector_size {
    red[k] = rgb[3 * k]
    green[k] = rgb[3 * k + 1]
    blue[k] = rgb[3 * k + 2]
  }

  (red, green, blue)
}

inline fn separate_band(rgb: [u8], edit band: [u8]) {
  require rgb.size == band_size, band.size == band_size

  (red, green, blue) = separate_group(rgb)
  store(edit band, 0, red)
  store(edit band, band_rows, green)
  store(edit band, 2 * band_rows, blue)
}

// Separates the camera's red, green, blue triples into bands.
pub simd fn separate(rgb: [u8], edit banded: [u8]) {
  require banded.size == rgb.size.round_up(band_size)

  var at: Size = 0
  while at + band_size <= rgb.size {
    separate_band(rgb[at..at + band_size], edit banded[at..at + band_size])
    at += band_size
  }

  if at < rgb.size {
    var padded = [u8(0); band_size]
    padded[..rgb.size - at].copy_from(rgb[at..])
    separate_band(padded, edit banded[at..])
  }
}

// Interleaves 8 bytes of `a` with 8 of `b`, in each half of the vector. It's one instruction.
inline fn zip(a: Vector, b: Vector, first: Int) -> Vector {
  require first == 0 or first == 8

  var zipped = [u8(0); band_rows]
  for k in 0..band_rows {
    from = k / 16 * 16 + first + k % 16 / 2
    zipped[k] = if k % 2 == 0 { a[from] } else { b[from] }
  }

  zipped
}

// Think of a byte's vector and its place in a half as two 4-bit numbers side by side. This rotates
// those 8 bits by one, so doing it four times swaps the numbers, which transposes both halves.
inline fn shuffle(tile: [Vector; 16]) -> [Vector; 16] {
  var shuffled = [[u8(0); band_rows]; 16]
  for i in 0..8 {
    shuffled[2 * i] = zip(tile[i], tile[i + 8], 0)
    shuffled[2 * i + 1] = zip(tile[i], tile[i + 8], 8)
  }

  shuffled
}

// Turns 32 bytes from each of 16 columns into 16 bytes in each of 32 rows.
inline fn transpose_tile(columns: [[u8]], at: Size, edit rows: [u8], stride: u32) {
  require columns.size == 16, rows.size >= 31 * Int(stride) + 16

  var tile = [[u8(0); band_rows]; 16]
  for i in 0..16 { tile[i] = load(columns[i], at) }
  turned = shuffle(shuffle(shuffle(shuffle(tile))))
  for i in 0..16 {
    edit upper = rows[i * Int(stride)..][..16]
    for k in 0..16 { upper[k] = turned[i][k] }
    edit lower = rows[(i + 16) * Int(stride)..][..16]
    for k in 0..16 { lower[k] = turned[i][16 + k] }
  }
}

// Lays one band of each column side by side, as 32 rows of red, 32 of green and 32 of blue. The
// rows start `stride` bytes apart.
pub simd fn transpose(columns: [[u8]], band: Size, edit rows: [u8], stride: u32) {
  require columns.size <= stride, rows.size == band_size * Int(stride)

  at = band * band_size
  var x: Size = 0
  while x + 16 <= columns.size {
    for color in 0..3 {
      first = color * band_rows
      transpose_tile(columns[x..x + 16], at + first, edit rows[first * Int(stride) + x..], stride)
    }

    x += 16
  }

  for rest in x..columns.size {
    for row in 0..band_size { rows[row * Int(stride) + rest] = columns[rest][at + row] }
  }
}

// Reverses a row in place, a vector from each end at a time.
pub simd fn mirror(edit row: [u8]) {
  var left: Size = 0, right: Size = row.size
  while left + 2 * band_rows <= right {
    right -= band_rows
    (first, last) = (load(row, left), load(row, right))
    store(edit row, left, reversed(last))
    store(edit row, right, reversed(first))
    left += band_rows
  }

  row[left..right].reverse()
}

inline fn reversed(vector: Vector) -> Vector {
  var flipped = [u8(0); band_rows]
  for k in 0..band_rows { flipped[k] = vector[band_rows - 1 - k] }
  flipped
}

// Joins a row's three colors into triples again.
pub simd fn weave(red: [u8], green: [u8], blue: [u8], edit rgb: [u8]) {
  require green.size == red.size, blue.size == red.size, rgb.size == 3 * red.size

  for x in 0..red.size {
    rgb[3 * x] = red[x]
    rgb[3 * x + 1] = green[x]
    rgb[3 * x + 2] = blue[x]
  }
}
