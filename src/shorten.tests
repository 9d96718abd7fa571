import ./capture { Stamp }

// What the camera sends next. A run is up to 7 columns long.
type Run = Int where 1 <= it <= 7
type Event = empty(Run) | nearly_active | active | drop
type SmallMargin = Int where 1 <= it <= 4

const threshold = 5

fn columns_of(events: [Event]) -> List<Column> {
  var columns = List<Column>(), counter: u64 = 0, dropped: u64 = 0
  for event in events {
    activities: List<Size> = match event {
      :empty(count) => List.filled(count, 0)
      :nearly_active => [threshold - 1]
      :active => [threshold]
      :drop => []
    }

    if event is :drop and not columns.is_empty() { dropped += 1 }
    for activity in activities {
      counter += 1 + dropped
      columns.push(Column {
        stamp: Stamp { counter, time: counter },
        dropped_before: dropped,
        activity,
      })

      dropped = 0
    }
  }

  columns
}

// A column goes if it and the `margin` columns on each side of it are all in one empty stretch.
fn is_removed(columns: [Column], at: Int, margin: Int) -> Bool {
  if at < margin or at + margin >= columns.size { return false }
  around = columns[at - margin..at + margin + 1]
  around.all(column => column.activity < threshold)
    and around[1..].all(column => column.dropped_before == 0)
}

test "just the middles of empty stretches are removed" (events: List<Event>, margin: SmallMargin) {
  columns = columns_of(events)
  var shortener = Shortener.new(threshold, margin), kept = List<Column>(), removed = List<Column>()
  for at, column in columns {
    if shortener.add(column) is some(gone) { removed.push(gone) }
    if at % 3 == 0 { kept.append(shortener.take_kept()) }
  }

  var expected_kept = List<Column>(), expected_removed = List<Column>()
  for at, column in columns {
    if is_removed(columns, at, margin) {
      expected_removed.push(column)
    } else {
      expected_kept.push(column)
    }
  }

  shortener.end_stretch()
  expect kept + shortener.take_kept() == expected_kept and removed == expected_removed
}
