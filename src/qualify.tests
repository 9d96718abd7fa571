// The first time is lane 1's.
fn heat(times: [u64]) -> List<Placing> {
  results.give_places(List.filled_by(times.size, i => results.Finish {
    runner: i + 1,
    x: 0,
    elapsed: times[i],
  }))
}

fn lanes_through(times: [u64], room: Room) -> List<Int> {
  placings = heat(times)
  placings[..count(placings, room)].map(placing => placing.finish.runner)
}

test "the first finishers go through, or all of them if there's room" {
  expect lanes_through([30, 10, 20], 1) == [2]
  expect lanes_through([30, 10, 20], 2) == [2, 3]
  expect lanes_through([30, 10, 20], each(3, 4, Int.max_value())) == [2, 3, 1]
  expect lanes_through([], 1).is_empty()
}

test "a tie goes through whole, or is left to the official" {
  times: List<u64> = [20, 10, 20, 30, 20]
  for (room, through, warning) in [
    (1, 1, ""),
    (2, 1, "lanes 1, 3, 5 tie for the last Q, so none of them has one"),
    (3, 1, "lanes 1, 3, 5 tie for the last 2 Qs, so none of them has one"),
    (4, 4, ""),
    (5, 5, ""),
  ] {
    expect count(heat(times), room) == through
    expect (tie_warning(heat(times), room, "lanes") else "") == warning
  }

  expect lanes_through([10, 10], 1).is_empty()
}

type FewTimes = u64 where it < 4
type SmallRoom = Int where 1 <= it <= 8

test "a lane decides nothing, and a Q is never held back silently" (
  times: List<FewTimes>,
  room: SmallRoom,
) {
  through = lanes_through(times.map(time => u64(time)), room)
  swapped = lanes_through(times.reversed().map(time => u64(time)), room)
  expect through.sorted() == swapped.map(lane => times.size + 1 - lane).sorted()

  is_warned = tie_warning(heat(times.map(time => u64(time))), room, "lanes") is not none
  expect through.size <= room and is_warned == (through.size < min(room, times.size))
}
