// Lays columns side by side in order of time, and marks wherever some are missing.
import ./capture { Stamp }
import ./timetable { Slot }

// A gap is as wide as the columns that were dropped, up to this. Otherwise a camera that was away
// for a minute, or one bad counter, would bury the race.
const max_gap_width = 64

// A column that the camera delivered. Its stamp and its pixels always travel together.
pub data Column {
  stamp: Stamp,
  dropped_before: u64 = 0,  // how many columns the camera dropped just before this one
  pixels: List<u8> = [],    // in bands, as pixels.stet describes
  changed: List<u32> = [],  // a bit for each changed row, or nothing if no lane needs them
  activity: Size = 0,       // how many rows differ from the empty track
}

// Whatever is missing between two columns, and wasn't dropped, was removed.
pub fn lay_out(columns: [Column]) -> List<Slot> {
  // Each column is shown once, in order, with its own stamp.
  claim result.filter_map(slot => slot.stamp()) == columns.map(column => column.stamp)

  // Columns only touch if the camera took one right after the other.
  claim every x in 1..result.size {
    if result[x - 1] is :column(earlier) and result[x] is :column(later) {
      later.counter == earlier.counter + 1
    }
  }

  // Every drop is shown as a gap, just before the column that follows it.
  claim every column in columns {
    if column.dropped_before > 0 {
      any x in 1..result.size {
        result[x - 1] == :gap(column.dropped_before) and result[x] == :column(column.stamp)
      }
    }
  }

  var slots = List<Slot>()
  for at, column in columns {
    if at > 0 {
      missing = column.stamp.counter - columns[at - 1].stamp.counter - 1
      if missing > column.dropped_before { slots.push(:seam(missing - column.dropped_before)) }
    }

    slots.grow_by(Int(min(column.dropped_before, max_gap_width)), :gap(column.dropped_before))
    slots.push(:column(column.stamp))
  }

  slots
}
