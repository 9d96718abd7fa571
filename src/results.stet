// Times and places, for results by lane and for those with a start list.
import ./timetable { Timetable }

// What can be wrong with a confirmed mark.
pub table Fault | message: Str {
  no_x          | "has no whole number for its x"
  outside       | "is outside the picture"
  in_gap        | "is in a gap, where the camera dropped columns"
  on_seam       | "is on a seam, where an empty stretch was removed"
  before_gun    | "is before the gun"
  repeated      | "is confirmed more than once"
  other_picture | "was made for another picture"
}

// What a runner goes by: their lane, or their bib if there's a start list.
pub type RunnerNumber = Int where it >= 1

// `elapsed` is nanoseconds since the gun.
pub data Finish { runner: RunnerNumber, x: Size, elapsed: u64 }
pub data Placing { place: Int, finish: Finish }

// The time is that of the camera's column at the finish's x.
pub spec fn is_timed_by(finish: Finish, times: Timetable) -> Bool {
  times.slots.get(finish.x) is some(:column(stamp)) and stamp.time == times.gun + finish.elapsed
}

pub spec fn are_fastest_first(placings: [Placing]) -> Bool {
  every at, placing in placings {
    every before in 0..at { placings[before].finish.elapsed <= placing.finish.elapsed }
  }
}

pub fn finish_at(times: Timetable, runner: RunnerNumber, x: Int) -> Finish {
  claim succeeds == (times.slots.get(x) is some(:column(stamp)) and stamp.time >= times.gun)
  claim if succeeds {
    result.runner == runner and result.x == x and is_timed_by(result, times)
  }

  slot = times.slots.get(x) else fail Fault.outside
  match slot {
    :column(stamp) if stamp.time >= times.gun => Finish {
      runner,
      x,
      elapsed: stamp.time - times.gun,
    }
    :column(_) => fail Fault.before_gun
    :gap(_) => fail Fault.in_gap
    :seam(_) => fail Fault.on_seam
  }
}

// Runners who tie share a place, and the places after it are skipped, as in 1, 2, 2, 4.
pub fn give_places(take finishes: List<Finish>) -> List<Placing> {
  claim is_permutation(result.map(placing => placing.finish), old finishes)
  claim are_fastest_first(result)
  claim every a in result {
    a.place == 1 + result.count(b => b.finish.elapsed < a.finish.elapsed)
  }

  claim every a in result {
    every b in result { (a.place < b.place) == (a.finish.elapsed < b.finish.elapsed) }
  }

  finishes.sort_by(finish => (finish.elapsed, finish.runner))
  var placings = List<Placing>()
  for at, finish in finishes {
    is_tie = at > 0 and finishes[at - 1].elapsed == finish.elapsed
    placings.push(Placing { place: if is_tie { placings[at - 1].place } else { at + 1 }, finish })
  }

  placings
}
