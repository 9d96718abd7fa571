import ./capture { Stamp }
import ./marks { Reading }
import ./png
import ./timetable { Slot }

fn column(time: u64) -> Slot { :column(Stamp { counter: time, time }) }

fn confirmed(lane: Lane, x: Int) -> LaneMark {
  LaneMark { owner: lane, reading: :x(x), confirmed: :yes }
}

fn sample() -> Timetable {
  Timetable { gun: 10, slots: [column(9), column(10), :gap(1), column(12), :seam(5), column(18)] }
}

fn id_of(times: Timetable) -> Text {
  timetable.picture_id(png.head(times.slots.size, 1, :rgb, times.encode())) else panic("it's whole")
}

fn ranked(times: Timetable, marks: [LaneMark]) -> List<Placing> { rank(times, id_of(times), marks) }

test "a confirmed mark has to be on a real column after the gun" {
  for (x, fault) in [
    (-1, Fault.outside),
    (6, :outside),
    (0, :before_gun),
    (2, :in_gap),
    (4, :on_seam),
  ] {
    expect ranked(sample(), [confirmed(1, 1), confirmed(2, x)]) fails BadMark { lane: 2, fault }
  }

  without_x = LaneMark { owner: 1, reading: each(Reading.remark, :status(:dnf)), confirmed: :yes }
  expect ranked(sample(), [without_x]) fails BadMark { lane: 1, fault: :no_x }
}

test "a lane is confirmed once, and on this picture" {
  expect ranked(sample(), [confirmed(1, 1), confirmed(1, 3)]) fails BadMark {
    lane: 1,
    fault: :repeated,
  }

  mark = LaneMark { ..confirmed(1, 1), picture: id_of(sample()) }
  expect ranked(sample(), [mark]).size == 1
  mirrored = Timetable { ..sample(), slots: sample().slots.reversed() }
  expect ranked(mirrored, [mark]) fails BadMark { lane: 1, fault: :other_picture }
}

test "unconfirmed marks count for nothing, wherever they are" {
  given = [
    LaneMark { owner: 1, reading: :x(1), confirmed: :no },
    LaneMark { owner: 2, reading: :x(99), confirmed: :no },
    confirmed(2, 5),
  ]
  expect report(ranked(sample(), given)) == "place,lane,time,seconds,x\n1,2,0.01,0.000000008,5\n"
  expect unconfirmed_lanes(given) == [1, 2]
}

type FewColumns = Int where 0 <= it < 4

// The columns are a nanosecond apart, so they all have the same official time.
test "a place is one more than the runners in earlier columns" (
  xs: List<FewColumns>,
  is_mirrored: Bool,
) {
  slots = List.filled_by(4, x => column(u64(if is_mirrored { 4 - x } else { 1 + x })))
  placings =
    ranked(Timetable { gun: 0, slots }, List.filled_by(xs.size, i => confirmed(xs.size - i, xs[i])))
  expect placings.size == xs.size
  expect placings.map(placing => (placing.place, placing.finish.runner)).is_sorted()
  for Placing { place, finish } in placings {
    x = xs[xs.size - finish.runner]
    expect finish.x == x
    expect place == 1 + xs.count(other => if is_mirrored { other > x } else { other < x })
  }
}

test "--qualify only adds a cell, with a Q if there's room for all who were as fast" (
  xs: List<FewColumns>,
) {
  times = Timetable { gun: 0, slots: List.filled_by(4, x => column(u64(x))) }
  placings = ranked(times, List.filled_by(xs.size, i => confirmed(i + 1, xs[i])))
  plain = report(placings)
  for room in 1..=xs.size + 1 {
    var expected = "place,lane,time,seconds,x,qualified\n"
    for row, x in xs.sorted() {
      cell = if xs.count(other => other <= x) <= room { "Q" } else { "" }
      expected.add("{plain.lines()[1 + row]},{cell}\n")
    }

    expect report(placings, room) == expected
  }
}
