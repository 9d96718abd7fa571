// The results without a start list, in which a runner goes by their lane.
import ./clock { exact_seconds, official_time }
import ./marks { LaneMark }
import ./numbers { Lane }
import ./qualify { Room }
import ./results { Fault, Finish, Placing, are_fastest_first, is_timed_by }
import ./results_table { ResultsTable }
import ./timetable { Timetable, falls, rises }

pub data BadMark { lane: Lane, fault: Fault }

pub BadMark is Shown {
  fn text(self) -> Text { "lane {@lane}'s mark {@fault.message}" }
}

spec fn confirms(mark: LaneMark, finish: Finish) -> Bool {
  mark.confirmed is :yes and mark.owner == finish.runner and mark.reading == :x(finish.x)
}

// The mark is on a real column of this picture, which wasn't taken before the gun.
spec fn is_good(mark: LaneMark, times: Timetable, picture_id: Str) -> Bool {
  (mark.picture is none or mark.picture == picture_id)
    and mark.reading is :x(x)
    and times.slots.get(x) is some(:column(stamp))
    and stamp.time >= times.gun
}

// Each confirmed mark is good, and no lane has two.
spec fn are_acceptable(marks: [LaneMark], times: Timetable, picture_id: Str) -> Bool {
  every at, mark in marks {
    if mark.confirmed is :yes {
      is_good(mark, times, picture_id) and every before in 0..at {
        marks[before].confirmed is :no or marks[before].owner != mark.owner
      }
    }
  }
}

fn confirmed_finishes(times: Timetable, picture_id: Str, marks: [LaneMark]) -> List<Finish> {
  claim succeeds == are_acceptable(marks, times, picture_id)
  claim if succeeds { result.size == marks.count(mark => mark.confirmed is :yes) }
  claim if succeeds {
    every finish in result {
      is_timed_by(finish, times) and marks.any(mark => confirms(mark, finish))
    }
  }

  claim if succeeds {
    every mark in marks {
      if mark.confirmed is :yes { result.any(finish => confirms(mark, finish)) }
    }
  }

  var finishes = List<Finish>(), lanes = Set<Int>()
  for at, mark in marks {
    invariant every lane in lanes {
      any i in 0..at { marks[i].confirmed is :yes and marks[i].owner == lane }
    }

    if mark.confirmed is :no { continue }
    lane = mark.owner
    if mark.picture is some(id) and id != picture_id {
      fail BadMark { lane, fault: :other_picture }
    }

    if lanes.has(lane) { fail BadMark { lane, fault: :repeated } }
    :x(x) = mark.reading else fail BadMark { lane, fault: :no_x }
    finishes.push(results.finish_at(times, lane, x) catch fault { fail BadMark { lane, fault } })
    lanes.add(lane)
  }

  finishes
}

// One bad mark fails them all, since leaving a runner out would change the others' places.
pub fn rank(times: Timetable, picture_id: Str, marks: [LaneMark]) -> List<Placing> {
  proved require rises(times.slots) or falls(times.slots)

  // Good marks are accepted, and no others.
  claim succeeds == are_acceptable(marks, times, picture_id)

  // Only a confirmed mark gets a place, and its time is that of the column that was marked.
  claim if succeeds {
    every placing in result {
      is_timed_by(placing.finish, times) and marks.any(mark => confirms(mark, placing.finish))
    }
  }

  // No confirmed runner is left out, or placed twice.
  claim if succeeds { result.size == marks.count(mark => mark.confirmed is :yes) }
  claim if succeeds {
    every mark in marks {
      if mark.confirmed is :yes { result.any(placing => confirms(mark, placing.finish)) }
    }
  }

  // The fastest come first, and a place is one more than the number of faster runners.
  claim if succeeds { are_fastest_first(result) }
  claim if succeeds {
    every a in result {
      a.place == 1 + result.count(b => b.finish.elapsed < a.finish.elapsed)
    }
  }

  // Marks in the same column tie, and one runner beats another just when their time is earlier.
  claim if succeeds {
    every a in result {
      every b in result {
        (a.place < b.place) == (a.finish.elapsed < b.finish.elapsed)
          and if a.finish.x == b.finish.x { a.place == b.place }
      }
    }
  }

  // A mark that's nearer the winner's end beats one that's farther, so no other marks tie.
  claim if succeeds {
    every a in result {
      every b in result {
        (if rises(times.slots) { (a.place < b.place) == (a.finish.x < b.finish.x) })
          and (if falls(times.slots) { (a.place < b.place) == (a.finish.x > b.finish.x) })
      }
    }
  }

  results.give_places(confirmed_finishes(times, picture_id, marks))
}

// The lanes that have an unconfirmed mark, in the order of their first marks of either kind.
fn unconfirmed_lanes(marks: [LaneMark]) -> List<Lane> {
  claim every mark in marks {
    if mark.confirmed is :no { result.has(mark.owner) }
  }

  claim every lane in result {
    marks.any(mark => mark.owner == lane and mark.confirmed is :no)
  }

  var is_waiting = Map<Lane, Bool>()
  for mark in marks {
    if mark.confirmed is :no or not is_waiting.has(mark.owner) {
      is_waiting[mark.owner] = mark.confirmed is :no
    }
  }

  is_waiting.keys().filter(lane => is_waiting.get(lane) == true)
}

pub fn report(placings: [Placing], room: Room? = none) -> Text {
  proved require are_fastest_first(placings)

  var rows = ResultsTable.new("place,lane,time,seconds,x", placings, room)
  for Placing { place, finish } in placings {
    (time, seconds) = (official_time(finish.elapsed), exact_seconds(finish.elapsed))
    rows.add_row("{place},{finish.runner},{time},{seconds},{finish.x}")
  }

  rows.into_text()
}

pub fn warnings(placings: [Placing], marks: [LaneMark], room: Room?) -> List<Text> {
  proved require are_fastest_first(placings)

  placed = Set.of(placings.map(placing => placing.finish.runner))
  var lines = List<Text>()
  for lane in unconfirmed_lanes(marks) {
    if placed.has(lane) {
      lines.push("lane {lane} also has a mark that isn't confirmed")
    } else {
      lines.push("lane {lane} isn't confirmed, so it has no time or place")
    }
  }

  if room is some(given) and qualify.tie_warning(placings, given, "lanes") is some(tie) {
    lines.push(tie)
  }

  lines
}
