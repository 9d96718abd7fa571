// What each x of a picture stands for. It's saved inside the picture, so the two can't be mixed up.
import bytes { Bytes }
import crc
import ./capture { Stamp }
import ./clock { exact_seconds }
import ./png

// One x of a picture.
pub type Slot =
  | column(Stamp)
  | gap(dropped: u64)  // Every x of a gap has the whole gap's count.
  | seam(removed: u64)

pub fn Slot.stamp(self) -> Stamp? {
  if self is :column(stamp) { stamp } else { none }
}

pub spec fn is_before(earlier: Stamp, later: Stamp) -> Bool {
  earlier.counter < later.counter and earlier.time < later.time
}

// From left to right, the columns are in the order that the camera took them.
pub spec fn rises(slots: [Slot]) -> Bool {
  every right in 0..slots.size {
    every left in 0..right {
      if slots[left] is :column(a) and slots[right] is :column(b) { is_before(a, b) }
    }
  }
}

// The same, from right to left.
pub spec fn falls(slots: [Slot]) -> Bool {
  every right in 0..slots.size {
    every left in 0..right {
      if slots[left] is :column(a) and slots[right] is :column(b) { is_before(b, a) }
    }
  }
}

// `slots` goes from left to right.
pub data Timetable { gun: u64, slots: List<Slot> }

Timetable is Bytes { is_saved = true }

pub fn Timetable.encode(self) -> List<u8> { bytes.encode(self) }

// Whether time runs one way across the whole picture.
pub fn Timetable.is_in_order(self) -> Bool {
  claim result == (rises(@slots) or falls(@slots))

  var is_rising = true, is_falling = true, previous: Stamp? = none
  spec var previous_x = 0
  for x, slot in @slots {
    invariant is_rising == rises(@slots[..x]) and is_falling == falls(@slots[..x])
    invariant if previous is some(stamp) {
      0 <= previous_x < x and @slots[previous_x] == :column(stamp)
    } else {
      previous_x == 0
    }

    invariant every between in previous_x + Int(previous is not none)..x {
      @slots[between] is not :column(_)
    }

    :column(right) = slot else continue
    if previous is some(left) {
      is_rising = is_rising and left.counter < right.counter and left.time < right.time
      is_falling = is_falling and left.counter > right.counter and left.time > right.time
    }

    previous = right
    spec previous_x = x
  }

  is_rising or is_falling
}

// Tells pictures apart if any x means something else in them. The letter keeps a spreadsheet from
// taking it for a number. Reads the start of a picture's file, and returns none if it's damaged.
pub fn picture_id(file: [u8]) -> Text? {
  noted = try png.read_note(file)
  "p{crc.crc32(0, noted.note).hex(8)}"
}

// Reads the start of a picture's file. Returns none if it has no timetable that fits it.
pub fn Timetable.from_png(file: [u8]) -> Timetable? {
  noted = try png.read_note(file)
  timetable = try bytes.try_decode<Timetable>(noted.note)
  if timetable.slots.size == noted.width { timetable } else { none }
}

pub const listing_header = "x,kind,counter,timestamp,seconds,missing\n"

// One line of CSV about what's at `x`.
pub fn Timetable.listing_line(self, x: Size) -> Text {
  require x < @slots.size

  match @slots[x] {
    :column(stamp) => {
      seconds = exact_seconds(i128(stamp.time) - i128(@gun))
      "{x},column,{stamp.counter},{stamp.time},{seconds},\n"
    }
    :gap(dropped) => "{x},gap,,,,{dropped}\n"
    :seam(removed) => "{x},seam,,,,{removed}\n"
  }
}
