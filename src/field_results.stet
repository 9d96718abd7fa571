// The results with a start list, in which everyone on it has a place or a status.
import ./clock { exact_seconds, official_time }
import ./marks { FieldMark, Owner, Ruling, Status }
import ./numbers { Bib }
import ./qualify { Room }
import ./results { Finish, Placing, are_fastest_first, is_timed_by }
import ./results_table { ResultsTable }
import ./start_list { StartList, has_lane }
import ./timetable { Timetable, falls, rises }

const needs_quotes = ascii_set(",\"\r\n")

pub type Fault = no_bib | not_listed | shared_lane | of_runner(Bib, results.Fault)

pub data BadFieldMark { mark: FieldMark, fault: Fault }

pub BadFieldMark is Shown {
  fn text(self) -> Text {
    problem: Text = match @fault {
      :no_bib => "is confirmed, but has no bib"
      :not_listed => "is for nobody on the start list"
      :shared_lane => "needs a bib, since runners share that lane"
      :of_runner(bib, fault) if @mark.owner is :lane(_) => "(bib {bib}) {fault.message}"
      :of_runner(_, fault) => fault.message
    }

    line = @mark.line else panic("a field's marks are read with their lines")
    "{@mark.owner.mark_name()} {problem}, on line {line}"
  }
}

// What a confirmed mark gives its runner.
type Outcome = finish(Finish) | status(Ruling)

pub data Unplaced { bib: Bib, status: Status }

// The rows of the results, in order.
pub data Standings { placings: List<Placing>, unplaced: List<Unplaced> }

// The runner is on the list, and the mark has their bib, or a lane that's theirs alone.
spec fn names(owner: Owner, bib: Bib, list: StartList) -> Bool {
  match owner {
    :bib(written) => written == bib and list.runners.has(bib)
    :lane(lane) => has_lane(list.runners, bib, lane) and every other: Bib {
      if has_lane(list.runners, other, lane) { other == bib }
    }
    :no_bib(_) => false
  }
}

spec fn confirms(mark: FieldMark, bib: Bib, list: StartList) -> Bool {
  mark.confirmed is :yes and names(mark.owner, bib, list)
}

// The mark is for this picture, and is a status or on a real column from the gun on.
spec fn is_good(mark: FieldMark, times: Timetable, picture_id: Str) -> Bool {
  (mark.picture is none or mark.picture == picture_id) and match mark.reading {
    :x(x) => times.slots.get(x) is some(:column(stamp)) and stamp.time >= times.gun
    :status(_) => true
    :remark => false
  }
}

// Each confirmed mark is good, and is the first of a runner on the list.
spec fn are_acceptable(
  marks: [FieldMark],
  list: StartList,
  times: Timetable,
  picture_id: Str,
) -> Bool {
  every at, mark in marks {
    if mark.confirmed is :yes {
      is_good(mark, times, picture_id) and any bib: Bib {
        names(mark.owner, bib, list)
          and every before in 0..at { not confirms(marks[before], bib, list) }
      }
    }
  }
}

// The outcome is the mark's status, or the runner's finish in the column at its x.
spec fn gives(mark: FieldMark, bib: Bib, outcome: Outcome, times: Timetable) -> Bool {
  match outcome {
    :finish(finish) =>
      finish.runner == bib and mark.reading == :x(finish.x) and is_timed_by(finish, times)
    :status(status) => mark.reading == :status(status)
  }
}

fn bib_of(list: StartList, owner: Owner) -> Bib {
  claim if succeeds { names(owner, result, list) }
  claim every bib: Bib {
    if names(owner, bib, list) { succeeds and result == bib }
  }

  match owner {
    :bib(bib) if list.runners.has(bib) => bib
    :no_bib(cell) if cell.is_empty() => fail Fault.no_bib
    :bib(_) | :no_bib(_) => fail Fault.not_listed
    :lane(lane) => match list.lanes.get(lane) {
      some(:only(bib)) => bib
      some(:several) => fail Fault.shared_lane
      none => fail Fault.not_listed
    }
  }
}

fn outcome_of(times: Timetable, picture_id: Str, bib: Bib, mark: FieldMark) -> Outcome {
  claim succeeds == is_good(mark, times, picture_id)
  claim if succeeds { gives(mark, bib, result, times) }

  if mark.picture is some(id) and id != picture_id { fail Fault.of_runner(bib, :other_picture) }
  match mark.reading {
    :x(x) =>
      :finish(results.finish_at(times, bib, x) catch fault { fail Fault.of_runner(bib, fault) })
    :status(status) => :status(status)
    :remark => fail Fault.of_runner(bib, :no_x)
  }
}

fn confirmed_outcomes(
  times: Timetable,
  picture_id: Str,
  list: StartList,
  marks: [FieldMark],
) -> Map<Bib, Outcome> {
  claim succeeds == are_acceptable(marks, list, times, picture_id)
  claim if succeeds {
    every bib, outcome in result {
      marks.any(mark => confirms(mark, bib, list) and gives(mark, bib, outcome, times))
    }
  }

  claim if succeeds {
    every mark in marks {
      every bib: Bib {
        if confirms(mark, bib, list) { result.has(bib) }
      }
    }
  }

  var outcomes = Map<Bib, Outcome>()
  for at, mark in marks {
    invariant every bib, outcome in outcomes {
      any i in 0..at {
        confirms(marks[i], bib, list) and gives(marks[i], bib, outcome, times)
      }
    }

    invariant every i in 0..at {
      every bib: Bib {
        if confirms(marks[i], bib, list) { outcomes.has(bib) }
      }
    }

    if mark.confirmed is :no { continue }
    bib = bib_of(list, mark.owner) catch fault { fail BadFieldMark { mark, fault } }
    if outcomes.has(bib) {
      fail BadFieldMark { mark, fault: :of_runner(bib, :repeated) }
    }

    outcomes[bib] = outcome_of(times, picture_id, bib, mark) catch fault {
      fail BadFieldMark { mark, fault }
    }
  }

  outcomes
}

// One bad mark fails them all, since leaving a runner out would change the others' places.
pub fn rank(times: Timetable, picture_id: Str, list: StartList, marks: [FieldMark]) -> Standings {
  proved require rises(times.slots) or falls(times.slots)

  // Good marks are accepted, and no others.
  claim succeeds == are_acceptable(marks, list, times, picture_id)

  // Everyone on the list is in the results exactly once, and nobody else is.
  claim if succeeds {
    every bib: Bib {
      result.placings.count(placing => placing.finish.runner == bib)
          + result.unplaced.count(runner => runner.bib == bib)
        == Int(list.runners.has(bib))
    }
  }

  // A time is that of the column at the runner's own confirmed mark.
  claim if succeeds {
    every placing in result.placings {
      is_timed_by(placing.finish, times) and marks.any(mark => {
        confirms(mark, placing.finish.runner, list) and mark.reading == :x(placing.finish.x)
      })
    }
  }

  // A status is that of their own confirmed mark, and only a runner with no such mark is pending.
  claim if succeeds {
    every runner in result.unplaced {
      if runner.status is :pending {
        not marks.any(mark => confirms(mark, runner.bib, list))
      } else {
        marks.any(
          mark => confirms(mark, runner.bib, list) and mark.reading == :status(runner.status)
        )
      }
    }
  }

  // The fastest come first, and a place is one more than the number of faster finishers.
  claim if succeeds { are_fastest_first(result.placings) }
  claim if succeeds {
    every a in result.placings {
      a.place == 1 + result.placings.count(b => b.finish.elapsed < a.finish.elapsed)
    }
  }

  // A mark that's nearer the winner's end beats one that's farther, and marks in one column tie.
  claim if succeeds {
    every a in result.placings {
      every b in result.placings {
        (if rises(times.slots) { (a.place < b.place) == (a.finish.x < b.finish.x) })
          and (if falls(times.slots) { (a.place < b.place) == (a.finish.x > b.finish.x) })
      }
    }
  }

  outcomes = confirmed_outcomes(times, picture_id, list, marks)
  var finishes = List<Finish>(), unplaced = List<Unplaced>()
  for bib, _ in list.runners {
    invariant every counted: Bib {
      finishes.count(finish => finish.runner == counted)
          + unplaced.count(runner => runner.bib == counted)
        == Int(list.runners.has(counted) and not _rest.has(counted))
    }

    invariant every finish in finishes { outcomes.get(finish.runner) == :finish(finish) }
    invariant every runner in unplaced {
      if runner.status is :pending {
        not outcomes.has(runner.bib)
      } else {
        outcomes.get(runner.bib) == :status(runner.status)
      }
    }

    match outcomes.get(bib) {
      some(:finish(finish)) => finishes.push(finish)
      some(:status(status)) => unplaced.push(Unplaced { bib, status })
      none => unplaced.push(Unplaced { bib, status: :pending })
    }
  }

  unplaced.sort_by(runner => (Int(runner.status), runner.bib))
  spec timed = finishes
  placings = results.give_places(finishes)
  prove every bib: Bib {
    placings.count(placing => placing.finish.runner == bib)
      == timed.count(finish => finish.runner == bib)
  } by {
    placing_keeps_runners(placings, timed, bib)
  }

  Standings { placings, unplaced }
}

proof fn placing_keeps_runners(placings: [Placing], finishes: [Finish], bib: Bib) {
  require is_permutation(placings.map(placing => placing.finish), finishes)
  claim placings.count(placing => placing.finish.runner == bib)
    == finishes.count(finish => finish.runner == bib)

  prove placings.count(placing => placing.finish.runner == bib)
    == placings.map(placing => placing.finish).count(finish => finish.runner == bib)
}

// The csv package would also quote a cell that starts with a byte-order mark.
fn quoted(cell: Str) -> Text {
  if cell.find_in(needs_quotes) is none { return cell }
  "\"{cell.replace("\"", "\"\"")}\""
}

fn name_and_team_cells(list: StartList, bib: Bib) -> (Text, Text) {
  runner = list.runners.get(bib) else panic("only listed runners are ranked")
  (quoted(runner.name), quoted(runner.team))
}

pub fn Standings.report(self, list: StartList, room: Room? = none) -> Text {
  proved require are_fastest_first(@placings)

  var rows = ResultsTable.new("place,bib,name,team,time,seconds,x,status", @placings, room)
  for Placing { place, finish } in @placings {
    (name, team) = name_and_team_cells(list, finish.runner)
    (time, seconds) = (official_time(finish.elapsed), exact_seconds(finish.elapsed))
    rows.add_row("{place},{finish.runner},{name},{team},{time},{seconds},{finish.x},")
  }

  for Unplaced { bib, status } in @unplaced {
    (name, team) = name_and_team_cells(list, bib)
    rows.add_row(",{bib},{name},{team},,,,{status.label}")
  }

  rows.into_text()
}

pub fn Standings.warnings(self, room: Room?) -> List<Text> {
  proved require are_fastest_first(@placings)

  var lines = List<Text>()
  for Unplaced { bib, status } in @unplaced {
    if status is :pending {
      lines.push("bib {bib} isn't confirmed, so it has no time or place")
    }
  }

  if room is some(given) and qualify.tie_warning(@placings, given, "bibs") is some(tie) {
    lines.push(tie)
  }

  lines
}
