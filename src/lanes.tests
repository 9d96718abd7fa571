type Row = Int where 0 <= it <= 96

test "counting a lane's rows agrees with a plain count" (changed: [u32; 3], a: Row, b: Row) {
  if a == b { return }
  lane = Rows { top: min(a, b), bottom: max(a, b) }
  var count = 0
  for row in lane.top..lane.bottom { count += (changed[row / 32] >> (row % 32)) & 1 }
  expect lane.covered(changed) == count
}

test "lanes are divided evenly, or at edges in either order" {
  expect even(2, 5) == [Rows { top: 0, bottom: 2 }, Rows { top: 2, bottom: 5 }]
  expect between([9, 4, 1], 9) == [Rows { top: 4, bottom: 9 }, Rows { top: 1, bottom: 4 }]
  expect even(6, 5) is none and even(0, 5) is none
  bad: List<List<Int>> = [[], [3], [3, 3], [1, 5, 4], [5, 1, 4], [1, 10], [-1, 4]]
  for edges in bad { expect between(edges, 9) is none }
}

// Takes how many of a lane's 30 rows are covered in each column. The camera takes one each
// millisecond, and drops `dropped` of them before the one at `gap_at`.
fn arrival_in(covered: [Int], gap_at: Int = 0, dropped: u64 = 0) -> Int? {
  stamps = List.filled_by(covered.size, at => {
    counter = u64(at) + if at < gap_at { 0 } else { dropped }
    Stamp { counter, time: counter * 1_000_000 }
  })

  var spotter = Spotter.new([Rows { top: 0, bottom: 30 }], 0, most_arrivals: 1)
  for at, rows in covered {
    changed: List<u32> = if spotter.needs_rows(rows) { [(u32(1) << rows) - 1] } else { [] }
    dropped_before = if at == gap_at { dropped } else { 0 }
    spotter.see(Column { stamp: stamps[at], dropped_before, changed })
  }

  match spotter.finish()[0] {
    [] => none
    [:runner(stamp)] => stamps.find(stamp)
    else => panic("only the first is wanted, and none of these lasts 2 s")
  }
}

test "the torso is suggested, and not the hand before it" {
  expect arrival_in([0, 2, 3, 9, 15, 20, 18, 4, 0]) == 4
}

test "a flash or a leaf isn't a runner" {
  expect arrival_in([30, 30, 0, 3, 4, 3, 3, 0]) is none
  expect arrival_in([30, 0, 3, 4, 3, 0, 9, 9, 9]) == 6
}

test "someone larger who comes later doesn't matter" {
  expect arrival_in([9, 9, 9, 1, 30, 30, 30]) == 0
}

type Covered = Int where 0 <= it <= 30

test "a runner is followed across a short gap, but not a long one" (
  before: List<Covered>,
  after: List<Covered>,
) {
  both = (before + after).map(rows => Int(rows))
  gap_at = before.size
  expect arrival_in(both, gap_at, each(1, 499)) == arrival_in(both)

  apart = arrival_in(both[..gap_at]) else arrival_in(both[gap_at..]).map(at => gap_at + at)
  expect arrival_in(both, gap_at, each(500, 60_000)) == apart
}
