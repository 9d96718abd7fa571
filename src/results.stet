// Turns confirmed marks into times and places.
import ./clock { exact_seconds, official_time }
import ./marks { Lane, Mark }
import ./qualify { Room }
import ./timetable { Timetable, falls, rises }

pub table Fault | message: Str {
  no_x          | "has no whole number for its x"
  outside       | "is outside the picture"
  in_gap        | "is in a gap, where the camera dropped columns"
  on_seam       | "is on a seam, where an empty stretch was removed"
  before_gun    | "is before the gun"
  repeated      | "is confirmed more than once"
  other_picture | "was made for another picture"
}

// What a runner goes by: their lane, or their bib if there's a start list.
pub type RunnerNumber = Int where it >= 1

pub data BadMark { runner: RunnerNumber, fault: Fault }

// `elapsed` is nanoseconds since the gun.
pub data Finish { runner: RunnerNumber, x: Size, elapsed: u64 }
pub data Placing { place: Int, finish: Finish }

// The time is that of the camera's column at the finish's x.
pub spec fn is_timed_by(finish: Finish, times: Timetable) -> Bool {
  times.slots.get(finish.x) is some(:column(stamp)) and stamp.time == times.gun + finish.elapsed
}

pub spec fn are_fastest_first(placings: [Placing]) -> Bool {
  every at, placing in placings {
    every before in 0..at { placings[before].finish.elapsed <= placing.finish.elapsed }
  }
}

spec fn confirms(mark: Mark, finish: Finish) -> Bool {
  mark.confirmed is :yes and mark.lane == finish.runner and mark.x == finish.x
}

// The mark is on a real column of this picture, which wasn't taken before the gun.
spec fn is_good(mark: Mark, times: Timetable, picture_id: Str) -> Bool {
  (mark.picture is none or mark.picture == picture_id)
    and mark.x is some(x)
    and times.slots.get(x) is some(:column(stamp))
    and stamp.time >= times.gun
}

// Each confirmed mark is good, and no lane has two.
spec fn are_acceptable(marks: [Mark], times: Timetable, picture_id: Str) -> Bool {
  every at, mark in marks {
    if mark.confirmed is :yes {
      is_good(mark, times, picture_id) and every before in 0..at {
        marks[before].confirmed is :no or marks[before].lane != mark.lane
      }
    }
  }
}

pub fn finish_at(times: Timetable, runner: RunnerNumber, x: Int) -> Finish {
  claim succeeds == (times.slots.get(x) is some(:column(stamp)) and stamp.time >= times.gun)
  claim if succeeds {
    result.runner == runner and result.x == x and is_timed_by(result, times)
  }

  slot = times.slots.get(x) else fail BadMark { runner, fault: :outside }
  match slot {
    :column(stamp) if stamp.time >= times.gun => Finish {
      runner,
      x,
      elapsed: stamp.time - times.gun,
    }
    :column(_) => fail BadMark { runner, fault: :before_gun }
    :gap(_) => fail BadMark { runner, fault: :in_gap }
    :seam(_) => fail BadMark { runner, fault: :on_seam }
  }
}

fn confirmed_finishes(times: Timetable, picture_id: Str, marks: [Mark]) -> List<Finish> {
  claim succeeds == are_acceptable(marks, times, picture_id)
  claim if succeeds { result.size == marks.count(mark => mark.confirmed is :yes) }
  claim if succeeds {
    every finish in result {
      is_timed_by(finish, times) and marks.any(mark => confirms(mark, finish))
    }
  }

  claim if succeeds {
    every mark in marks {
      if mark.confirmed is :yes { result.any(finish => confirms(mark, finish)) }
    }
  }

  var finishes = List<Finish>(), lanes = Set<Int>()
  for at, mark in marks {
    invariant every lane in lanes {
      any i in 0..at { marks[i].confirmed is :yes and marks[i].lane == lane }
    }

    if mark.confirmed is :no { continue }
    lane = mark.lane
    if mark.picture is some(id) and id != picture_id {
      fail BadMark { runner: lane, fault: :other_picture }
    }

    if lanes.has(lane) { fail BadMark { runner: lane, fault: :repeated } }
    x = mark.x else fail BadMark { runner: lane, fault: :no_x }
    finishes.push(finish_at(times, lane, x))
    lanes.add(lane)
  }

  finishes
}

// Runners who tie share a place, and the places after it are skipped, as in 1, 2, 2, 4.
pub fn give_places(take finishes: List<Finish>) -> List<Placing> {
  claim is_permutation(result.map(placing => placing.finish), old finishes)
  claim are_fastest_first(result)
  claim every a in result {
    a.place == 1 + result.count(b => b.finish.elapsed < a.finish.elapsed)
  }

  claim every a in result {
    every b in result { (a.place < b.place) == (a.finish.elapsed < b.finish.elapsed) }
  }

  finishes.sort_by(finish => (finish.elapsed, finish.runner))
  var placings = List<Placing>()
  for at, finish in finishes {
    is_tie = at > 0 and finishes[at - 1].elapsed == finish.elapsed
    placings.push(Placing { place: if is_tie { placings[at - 1].place } else { at + 1 }, finish })
  }

  placings
}

// One bad mark fails them all, since leaving a runner out would change the others' places.
pub fn rank(times: Timetable, picture_id: Str, marks: [Mark]) -> List<Placing> {
  proved require rises(times.slots) or falls(times.slots)

  // Good marks are accepted, and no others.
  claim succeeds == are_acceptable(marks, times, picture_id)

  // Only a confirmed mark gets a place, and its time is that of the column that was marked.
  claim if succeeds {
    every placing in result {
      is_timed_by(placing.finish, times) and marks.any(mark => confirms(mark, placing.finish))
    }
  }

  // No confirmed runner is left out, or placed twice.
  claim if succeeds { result.size == marks.count(mark => mark.confirmed is :yes) }
  claim if succeeds {
    every mark in marks {
      if mark.confirmed is :yes { result.any(placing => confirms(mark, placing.finish)) }
    }
  }

  // The fastest come first, and a place is one more than the number of faster runners.
  claim if succeeds { are_fastest_first(result) }
  claim if succeeds {
    every a in result {
      a.place == 1 + result.count(b => b.finish.elapsed < a.finish.elapsed)
    }
  }

  // Marks in the same column tie, and one runner beats another just when their time is earlier.
  claim if succeeds {
    every a in result {
      every b in result {
        (a.place < b.place) == (a.finish.elapsed < b.finish.elapsed)
          and if a.finish.x == b.finish.x { a.place == b.place }
      }
    }
  }

  // A mark that's nearer the winner's end beats one that's farther, so no other marks tie.
  claim if succeeds {
    every a in result {
      every b in result {
        (if rises(times.slots) { (a.place < b.place) == (a.finish.x < b.finish.x) })
          and (if falls(times.slots) { (a.place < b.place) == (a.finish.x > b.finish.x) })
      }
    }
  }

  give_places(confirmed_finishes(times, picture_id, marks))
}

// The lanes that have an unconfirmed mark, in the order of their first marks of either kind.
pub fn unconfirmed_lanes(marks: [Mark]) -> List<Lane> {
  claim every mark in marks {
    if mark.confirmed is :no { result.has(mark.lane) }
  }

  claim every lane in result {
    marks.any(mark => mark.lane == lane and mark.confirmed is :no)
  }

  var lanes = Set<Lane>()
  for mark in marks { lanes.add(mark.lane) }
  unconfirmed = Set.of(marks.filter(mark => mark.confirmed is :no).map(mark => mark.lane))
  lanes.keys().filter(lane => unconfirmed.has(lane))
}

// The cells under `time,seconds,x`.
pub fn Finish.time_cells(self) -> Text {
  "{official_time(@elapsed)},{exact_seconds(@elapsed)},{@x}"
}

pub fn report(placings: [Placing], room: Room? = none) -> Text {
  proved require are_fastest_first(placings)

  qualified = qualify.Column.new(placings, room)
  var text = "place,lane,time,seconds,x{qualified.heading()}\n"
  for row, Placing { place, finish } in placings {
    text.add("{place},{finish.runner},{finish.time_cells()}{qualified.cell(row)}\n")
  }

  text
}
