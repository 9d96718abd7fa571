// Made-up captures for the tests. Each is a list of columns, and only `encode` makes bytes of them.
import ./capture { Header, Height, Stamp }

pub const gun: u64 = 1_000_000_000

// A column as the camera sends it.
pub data Delivered { stamp: Stamp, rgb: List<u8> }

pub fn encode(columns: [Delivered], gun_time: u64 = gun) -> List<u8> {
  var bytes = Header { gun: gun_time, height: columns[0].rgb.size / 3 }.encode()
  for column in columns { bytes.extend(concat([column.stamp.encode(), column.rgb])) }
  bytes
}

// Column n is n ms after the gun.
pub fn stamp_of(n: Int) -> Stamp { Stamp { counter: u64(n), time: gun + 1_000_000 * u64(n) } }

// A column for each millisecond from the gun on, whose pixels are `rgb_of` its number.
pub fn steady_columns(count: Int, rgb_of: fn(Int) -> List<u8>) -> List<Delivered> {
  List.filled_by(count, n => Delivered { stamp: stamp_of(n), rgb: rgb_of(n) })
}

// The levels of a column of gray pixels.
pub fn gray(height: Int, level_of_row: fn(Int) -> Int) -> List<u8> {
  List.filled_by(3 * height, at => u8(level_of_row(at / 3)))
}

// Every pixel tells which column and row it came from.
pub fn numbered_capture(height: Height, counters: [u8]) -> List<u8> {
  encode(counters.map(counter => Delivered {
    stamp: Stamp { counter, time: gun + 1001 * u64(counter) },
    rgb: List.filled_by(3 * height, at => [counter, u8(at / 3), 7][at % 3]),
  }))
}

// Draws a race, with a character for each column of 4 pixels: a digit is how many of them are dark,
// from the top, and `x` is a column that the camera dropped. Column n is n ms after the gun.
pub fn drawn_capture(drawing: Str) -> List<u8> {
  var columns = List<Delivered>()
  for n, character in drawing.bytes {
    dark_rows = character.to_digit(10) else continue
    rgb = gray(4, row => if row < dark_rows { n % 100 } else { 200 })
    columns.push(Delivered { stamp: stamp_of(n), rgb })
  }

  encode(columns)
}

// A column for each word, with three letters for each pixel. `first` and `step` are times in units
// of 2^24 ns, so with the gun at 0 they usually begin at 9.932111872 s.
pub fn lettered_columns(words: Str, first: Int = 0x250, step: Int = 1) -> List<Delivered> {
  rgbs = words.words().list()
  List.filled_by(rgbs.size, n => Delivered {
    stamp: Stamp { counter: u64(n + 1), time: u64((first + n * step) << 24) },
    rgb: rgbs[n].bytes,
  })
}

// One lane of 20 rows, with a runner for each of `bodies`, which is how many rows they cover. Each
// has a hand before them and a foot behind, of one row, and the lane is clear between them.
pub fn following_capture(bodies: [Int]) -> List<u8> {
  covered = List.filled(31, 0) + bodies.flat_map(body => [1, 1, body, body, body, 1, 1, 0, 0, 0, 0])
  words = covered[..covered.size - 1].map(rows => "!!!".repeat(rows) + "zzz".repeat(20 - rows))
  encode(lettered_columns(words.join(" "), 0x200), gun_time: 0)
}

// Five runners finish in lanes 1 and 2 of three, and something flashes by between them.
pub fn distance_capture() -> List<u8> {
  words = """
    zzzzzzzzz zzzzzzzzz zzzAAAzzz zzzAAAzzz AAAAAAzzz AAAzzzzzz AAAzzzzzz zzzzzzzzz AAAAAAzzz
    AAAAAAzzz AAAAAAzzz zzzzzzzzz AAAzzzzzz AAAzzzzzz zzzzzzzzz zzzzzzzzz AAAzzzzzz AAAzzzzzz
    AAAzzzzzz zzzzzzzzz zzzzzzzzz zzzzzzzzz zzzzzzzzz zzzzzzzzz zzzzzzzzz
    """
  encode(lettered_columns(words, 0x1a00, 4), gun_time: 0)
}

// The clock leaps an hour after three columns, the first of which is before the gun. The runners
// differ from the track by 6 levels of green, and a flash by 5. The camera drops two columns.
pub fn faint_green_capture() -> List<u8> {
  words = """
    {"zzzzzzzzz ".repeat(4)}zuzzuzzuz {"zzzzzzzzz ".repeat(3)}{"zzzzzzztz ".repeat(3)}
    {"zzzzzzzzz ".repeat(7)}{"ztzztzzzz ".repeat(3)}{"zzzzzzzzz ".repeat(3)}
    """
  var columns = lettered_columns(words, 1)
  for edit column in columns[3..] { column.stamp.time += 0x34700 << 24 }
  columns.remove_range(12, 14)
  encode(columns, gun_time: 2 << 24)
}
