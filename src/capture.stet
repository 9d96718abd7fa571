// The camera's stream: a header, and then one record for each column. README.md gives the layout.

pub const magic = "FINISH01"
pub const header_size = 18
pub const stamp_size = 16

// The number of pixels in a column.
pub type Height = Int where 1 <= it <= 65_535

// All times are nanoseconds on the camera's clock. `gun` is when the race started.
pub data Header { gun: u64, height: Height }

// The camera counts every column that it takes, including those that it fails to deliver.
pub data Stamp { counter: u64, time: u64 }

// `offset` is where the faulty record starts in the stream.
pub type Damage =
  | not_a_capture
  | no_height
  | no_columns
  | cut_short(offset: Int)
  | counter_not_rising(offset: Int)
  | time_not_rising(offset: Int)

pub fn Damage.message(self) -> Text {
  match self {
    :not_a_capture => "it isn't a capture"
    :no_height => "its columns have no pixels"
    :no_columns => "it has no columns"
    :cut_short(offset) => "the column at byte {offset} is cut short"
    :counter_not_rising(offset) => "the counter at byte {offset} isn't above the one before"
    :time_not_rising(offset) => "the timestamp at byte {offset} isn't after the one before"
  }
}

// Reads the header from the start of `bytes`.
pub fn Header.decode(bytes: [u8]) -> Header {
  if bytes.size < header_size or not bytes.starts_with(magic) { fail Damage.not_a_capture }
  height = Height.of(bytes.load_le16(16)) else fail Damage.no_height
  Header { gun: bytes.load_le64(8), height }
}

pub fn Header.encode(self) -> List<u8> { concat([magic, @gun.le_bytes(), u16(@height).le_bytes()]) }

pub fn Header.record_size(self) -> Size {
  claim result == 16 + 3 * @height

  stamp_size + 3 * @height
}

// Nanoseconds since the gun, which are negative before it.
pub fn Header.elapsed_at(self, stamp: Stamp) -> i128 { i128(stamp.time) - i128(@gun) }

// The record that has `n` others before it.
pub spec fn record_at(records: [u8], record_size: Int, n: Int) -> [u8] {
  require 0 <= n, 0 < record_size, n * record_size + record_size <= records.size

  records[n * record_size..n * record_size + record_size]
}

// Where the record begins that has `number` others before it.
pub fn Header.offset_of(self, number: Size) -> Size {
  claim result == 18 + number * @record_size()

  header_size + number * @record_size()
}

pub spec fn stamp_in(record: [u8]) -> Stamp {
  Stamp { counter: record.le64(0) else 0, time: record.le64(8) else 0 }
}

// Reads the stamp from the start of a column's record.
pub fn Stamp.decode(record: [u8]) -> Stamp {
  require record.size >= stamp_size
  claim result == stamp_in(record)

  Stamp { counter: record.load_le64(0), time: record.load_le64(8) }
}

pub fn Stamp.encode(self) -> List<u8> { concat([@counter.le_bytes(), @time.le_bytes()]) }

// Returns how many columns the camera dropped between two that it delivered in a row.
pub fn dropped_between(earlier: Stamp, later: Stamp, offset: Int) -> u64 {
  claim succeeds == (earlier.counter < later.counter and earlier.time < later.time)
  claim if succeeds { earlier.counter + result + 1 == later.counter }

  if later.counter <= earlier.counter { fail Damage.counter_not_rising(offset) }
  if later.time <= earlier.time { fail Damage.time_not_rising(offset) }
  later.counter - earlier.counter - 1
}
