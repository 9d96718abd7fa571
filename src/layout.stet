// Lays columns side by side in order of time, and marks wherever some are missing.
import ./capture { Stamp }
import ./timetable { Slot, is_before, rises }

// A gap is as wide as the columns that were dropped, up to this. Otherwise a camera that was away
// for a minute, or one bad counter, would bury the race.
const max_gap_width = 64

// A column that the camera delivered.
pub data Column {
  stamp: Stamp,
  dropped_before: u64 = 0,  // how many columns the camera dropped just before this one
  number: Size = 0,         // how many columns it delivered before this one
  changed: List<u32> = [],  // a bit for each changed row, or nothing if no lane needs them
  activity: Size = 0,       // how many rows differ from the empty track
}

pub type Layout {
  pub readonly slots: List<Slot> = [],
  pub readonly columns: ProofOnly<List<Column>> = proof_only([]),
}
  claim @slots == laid_out(@columns)
  claim rises(@slots)

  // Columns only touch if the camera took one right after the other.
  claim every x in 1..@slots.size {
    if @slots[x - 1] is :column(earlier) and @slots[x] is :column(later) {
      later.counter == earlier.counter + 1
    }
  }

// Before each column come a seam that counts the columns removed there, if any were, and then a gap
// with an x for each column that was dropped, up to 64.
pub spec fn laid_out(columns: [Column]) -> [Slot] {
  last = columns.last() else return []
  earlier = columns[..columns.size - 1]
  removed = if earlier.last() is some(previous) { last.number - previous.number - 1 } else { 0 }
  seam: [Slot] = if removed > 0 { [:seam(u64(removed))] } else { [] }
  gap = range_list(0, Int(min(last.dropped_before, 64))).map(_ => Slot.gap(last.dropped_before))
  laid_out(earlier) + seam + gap + [:column(last.stamp)]
}

// The camera dropped none between these two, unless it was just before the later one.
pub spec fn Column.may_follow(self, earlier: Column) -> Bool {
  is_before(earlier.stamp, @stamp)
    and earlier.number < @number
    and @stamp.counter - earlier.stamp.counter == @number - earlier.number + @dropped_before
}

pub fn Layout.new() -> Layout {
  claim result.columns.is_empty()

  Layout {}
}

// Whatever is missing between two columns, and wasn't dropped, was removed.
pub fn Layout.add(edit self, column: Column) {
  proved require if @columns.last() is some(previous) { column.may_follow(previous) }
  claim @columns == old @columns + [column]

  // The column is shown once, with its own stamp, after all that was there.
  claim @slots.starts_with(old @slots)
  claim @slots.filter_map(slot => slot.stamp())
    == (old @slots).filter_map(slot => slot.stamp()) + [column.stamp]
  claim every x in (old @slots).size..@slots.size - 1 { @slots[x] is not :column(_) }
  claim @slots.size > (old @slots).size and @slots.last() == :column(column.stamp)

  // Every drop is shown as a gap, just before the column that follows it.
  claim if column.dropped_before > 0 {
    @slots.size >= 2 and @slots[@slots.size - 2] == :gap(column.dropped_before)
  }

  if @slots.last() is some(:column(previous)) {
    missing = column.stamp.counter - previous.counter - 1
    if missing > column.dropped_before { @slots.push(:seam(missing - column.dropped_before)) }
  }

  @slots.grow_by(Int(min(column.dropped_before, max_gap_width)), :gap(column.dropped_before))
  @slots.push(:column(column.stamp))
  @columns = proof_only(@columns + [column])
}

pub fn Layout.into_slots(take self) -> List<Slot> {
  claim result == (old self).slots

  take @slots
}
