import ./capture { Stamp }
import ./timetable { Slot }

// A column for each millisecond, with the gun at 1 s.
fn columns(from_ms: Int, to_ms: Int) -> List<Slot> {
  List.filled_by(to_ms - from_ms, i => :column(Stamp {
    counter: u64(i),
    time: u64(1000 + from_ms + i) * 1_000_000,
  }))
}

fn timetable_of(slots: [Slot]) -> Timetable { Timetable { gun: 1_000_000_000, slots: copy slots } }

fn draw(times: Timetable) -> List<List<u8>> {
  ruler = Ruler.new(times)
  var rows = List.filled(height, List.filled(times.slots.size, u8(0)))
  for y, edit row in rows { ruler.draw_row(y, edit row) }
  rows
}

test "a tick is on the last column of its hundredth, in either direction" {
  slots = columns(9885, 9915)
  expect ticks(timetable_of(slots))
    == [Tick { x: 5, label: none }, Tick { x: 15, label: "9.90" }, Tick { x: 25, label: none }]
  expect ticks(timetable_of(slots.reversed()))
    == [Tick { x: 4, label: none }, Tick { x: 14, label: "9.90" }, Tick { x: 24, label: none }]
}

test "there's no tick before the gun, or across a seam" {
  slots = columns(-25, -5) + [:seam(100)] + columns(95, 99)
  expect ticks(timetable_of(slots)).is_empty()
}

test "the column that's taken at the gun has the first tick" {
  expect ticks(timetable_of(columns(-2, 3))) == [Tick { x: 2, label: "0.00" }]
}

test "a label is drawn below its tick" {
  rows = draw(timetable_of(columns(9884, 9917)))
  drawn = [0, 6, 10, 12, 14, 16, 18].map(
    y => rows[y].map(level => if level == ink { "#" } else { "." }).join("")
  )
  expect drawn == [
    "......#.........#.........#......",
    "................#................",
    ".######..........######..######..",
    ".##..##..........##..##..##..##..",
    ".######..........######..##..##..",
    ".....##..............##..##..##..",
    ".######....##....######..######..",
  ]
}

test "any timetable can be ruled" (times: Timetable) {
  expect draw(times).all(row => row.size == times.slots.size)
}
