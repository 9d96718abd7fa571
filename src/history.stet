// What the camera delivered, and what may be left out of it. This is only for claims, and takes no
// time or memory in the program.
part proofs/history

import ./activity { is_step_toward, true_activity }
import ./capture { Stamp, stamp_in, stamp_size }
import ./layout { Column }
import ./timetable { is_before }

// A column's record, and the empty track as it was known when that arrived.
pub spec data Delivery { record: List<u8>, track: List<u8> }

pub spec data History { tolerance: Int, threshold: Int, deliveries: List<Delivery> }

pub spec fn Delivery.stamp(self) -> Stamp { stamp_in(@record) }

pub spec fn Delivery.rgb(self) -> [u8] { @record[min(stamp_size, @record.size)..] }

pub spec fn Delivery.activity(self, tolerance: Int) -> Int {
  opaque

  true_activity(@rgb(), @track, tolerance)
}

pub spec fn History.then(self, next: Delivery) -> History {
  History { ..self, deliveries: @deliveries + [next] }
}

pub spec fn History.is_in_order(self) -> Bool {
  every n in 1..@deliveries.size {
    is_before(@deliveries[n - 1].stamp(), @deliveries[n].stamp())
  }
}

// How many columns the camera dropped just before the one that it delivered as number `n`.
pub spec fn History.dropped_before(self, n: Int) -> Int {
  if 0 < n < @deliveries.size {
    @deliveries[n].stamp().counter - @deliveries[n - 1].stamp().counter - 1
  } else {
    0
  }
}

pub spec fn History.is_below_threshold(self, n: Int) -> Bool {
  0 <= n < @deliveries.size and @deliveries[n].activity(@tolerance) < @threshold
}

// The column has its own record's stamp, drop count and activity.
pub spec fn History.describes(self, column: Column) -> Bool {
  column.number < @deliveries.size
    and column.stamp == @deliveries[column.number].stamp()
    and column.dropped_before == @dropped_before(column.number)
    and column.activity == @deliveries[column.number].activity(@tolerance)
}

// Those that were delivered between these two are below the threshold, and follow no drop.
pub spec fn History.may_join(self, earlier: Column, later: Column) -> Bool {
  earlier.number < later.number and every n in earlier.number + 1..later.number {
    @is_below_threshold(n) and @dropped_before(n) == 0
  }
}

// `kept` runs from the first column to the last, and only leaves out what may be removed.
pub spec fn History.shortens_to(self, kept: [Column]) -> Bool {
  (if kept.is_empty() {
    @deliveries.is_empty()
  } else {
    kept[0].number == 0 and kept[kept.size - 1].number == @deliveries.size - 1
  })
    and (every column in kept { @describes(column) })
    and every i in 1..kept.size { @may_join(kept[i - 1], kept[i]) }
}

// `track` may come after column `n`. It only moves after an empty column, and by one level.
pub spec fn History.may_lead_to(self, n: Int, track: [u8]) -> Bool {
  0 <= n < @deliveries.size
    and (track == @deliveries[n].track
      or @is_below_threshold(n)
        and is_step_toward(@deliveries[n].track, track, @deliveries[n].rgb()))
}

// The empty track began as `learned`, has only followed the light, and is now `track`.
pub spec fn History.has_followed(self, learned: [u8], track: [u8]) -> Bool {
  if @deliveries.is_empty() { return track == learned }
  @deliveries[0].track == learned
    and (every n in 1..@deliveries.size { @may_lead_to(n - 1, @deliveries[n].track) })
    and @may_lead_to(@deliveries.size - 1, track)
}
