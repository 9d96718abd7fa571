// What each x of a picture stands for. It's saved inside the picture, so the two can't be mixed up.
import bytes { Bytes }
import ./capture { Stamp }
import ./png

// One x of a picture.
pub type Slot =
  | column(Stamp)
  | gap(dropped: u64)  // Every x of a gap has the whole gap's count.
  | seam(removed: u64)

pub fn Slot.stamp(self) -> Stamp? {
  if self is :column(stamp) { stamp } else { none }
}

// `slots` goes from left to right.
pub data Timetable { gun: u64, slots: List<Slot> }

Timetable is Bytes { is_saved = true }

pub fn Timetable.encode(self) -> List<u8> { bytes.encode(self) }

// Reads the start of a picture's file. Returns none if it has no timetable that fits it.
pub fn Timetable.from_png(file: [u8]) -> Timetable? {
  noted = try png.read_note(file)
  timetable = try bytes.try_decode<Timetable>(noted.note)
  if timetable.slots.size == noted.width { timetable } else { none }
}
