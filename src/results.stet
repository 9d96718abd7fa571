// Turns confirmed marks into times and places.
import ./clock { exact_seconds, official_time }
import ./marks { Lane, Mark }
import ./timetable { Timetable }

pub table Fault | message: Str {
  no_x          | "has no x"
  outside       | "is outside the picture"
  in_gap        | "is in a gap, where the camera dropped columns"
  on_seam       | "is on a seam, where an empty stretch was removed"
  before_gun    | "is before the gun"
  repeated      | "is confirmed more than once"
  other_picture | "was made for another picture"
}

pub data BadMark { lane: Lane, fault: Fault }

// `elapsed` is nanoseconds since the gun.
pub data Finish { lane: Lane, x: Size, elapsed: u64 }
pub data Placing { place: Int, finish: Finish }

fn finish_at(times: Timetable, lane: Lane, x: Int) -> Finish {
  slot = times.slots.get(x) else fail BadMark { lane, fault: :outside }
  match slot {
    :column(stamp) if stamp.time >= times.gun => Finish { lane, x, elapsed: stamp.time - times.gun }
    :column(_) => fail BadMark { lane, fault: :before_gun }
    :gap(_) => fail BadMark { lane, fault: :in_gap }
    :seam(_) => fail BadMark { lane, fault: :on_seam }
  }
}

fn confirmed_finishes(times: Timetable, marks: [Mark]) -> List<Finish> {
  picture_id = times.id()
  var finishes = List<Finish>(), lanes = Set<Int>()
  for mark in marks {
    if mark.confirmed is :no { continue }
    lane = mark.lane
    if mark.picture is some(id) and id != picture_id {
      fail BadMark { lane, fault: :other_picture }
    }

    if lanes.has(lane) { fail BadMark { lane, fault: :repeated } }
    x = mark.x else fail BadMark { lane, fault: :no_x }
    finishes.push(finish_at(times, lane, x))
    lanes.add(lane)
  }

  finishes
}

// Runners who tie share a place, and the places after it are skipped, as in 1, 2, 2, 4.
fn give_places(take finishes: List<Finish>) -> List<Placing> {
  finishes.sort_by(finish => (finish.elapsed, finish.lane))
  var placings = List<Placing>()
  for at, finish in finishes {
    is_tie = at > 0 and finishes[at - 1].elapsed == finish.elapsed
    placings.push(Placing { place: if is_tie { placings[at - 1].place } else { at + 1 }, finish })
  }

  placings
}

// One bad mark fails them all, since leaving a runner out would change the others' places.
pub fn rank(times: Timetable, marks: [Mark]) -> List<Placing> {
  give_places(confirmed_finishes(times, marks))
}

// The lanes that are in the marks, but have no place yet.
pub fn unconfirmed_lanes(marks: [Mark]) -> List<Lane> {
  var lanes = Set<Lane>()
  for mark in marks { lanes.add(mark.lane) }
  confirmed = Set.of(marks.filter(mark => mark.confirmed is :yes).map(mark => mark.lane))
  lanes.difference(confirmed).keys()
}

pub fn report(placings: [Placing]) -> Text {
  var text = "place,lane,time,seconds,x\n"
  for Placing { place, finish } in placings {
    seconds = exact_seconds(finish.elapsed)
    text.add("{place},{finish.lane},{official_time(finish.elapsed)},{seconds},{finish.x}\n")
  }

  text
}
