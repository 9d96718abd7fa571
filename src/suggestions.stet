// Turns what arrived in each lane into the rows of a marks file, for an official to confirm.
import ./capture { Header, Stamp }
import ./clock { exact_seconds }
import ./lanes { Arrival }
import ./timetable { Timetable }

// Who is suggested. `--all` chooses `every_runner`. A lane is only watched until it has had
// `most_arrivals`.
pub table Scope | most_arrivals: Int {
  first_in_lane | 1
  every_runner  | Int.max_value()
}

// `csv` is the marks file. The warnings are of what stayed on the line too long to be a runner.
pub data Suggestions { csv: Text, warnings: List<Text> }

// `arrivals` has each lane's, in order of time. `times` and `id` are the picture's.
pub fn make(
  scope: Scope,
  arrivals: [List<Arrival>],
  header: Header,
  times: Timetable,
  id: Str,
) -> Suggestions {
  match scope {
    :first_in_lane => first_in_each_lane(arrivals, header, times, id)
    :every_runner => every_runner(arrivals, header, times, id)
  }
}

// A row for each lane, which has no x unless the lane's first arrival is a runner.
fn first_in_each_lane(
  arrivals: [List<Arrival>],
  header: Header,
  times: Timetable,
  id: Str,
) -> Suggestions {
  var csv = "lane,x,confirmed,picture\n", warnings = List<Text>()
  for i, in_lane in arrivals {
    var x = ""
    match in_lane.first() {
      some(:runner(torso)) => x.add_int(times.slots.find(:column(torso)) else panic("it was kept"))
      some(:unclear(first, _)) => {
        from = exact_seconds(header.elapsed_at(first))
        warnings.push("lane {i + 1} isn't clear from {from}, so it has no suggestion")
      }
      none => {}
    }

    csv.add("{i + 1},{x},no,{id}\n")
  }

  Suggestions { csv, warnings }
}

data Sighting { lane: Int, torso: Stamp }

// `from` and `to` are nanoseconds since the gun.
data LongStay { lane: Int, from: i128, to: i128 }

// A row for each runner, whose bib is left for the official. The rows and the warnings both go
// earliest first, and then by lane.
fn every_runner(
  arrivals: [List<Arrival>],
  header: Header,
  times: Timetable,
  id: Str,
) -> Suggestions {
  var runners = List<Sighting>(), stays = List<LongStay>()
  for i, in_lane in arrivals {
    for arrival in in_lane {
      match arrival {
        :runner(torso) => runners.push(Sighting { lane: i + 1, torso })
        :unclear(first, lasted_ns) => {
          from = header.elapsed_at(first)
          stays.push(LongStay { lane: i + 1, from, to: from + i128(lasted_ns) })
        }
      }
    }
  }

  runners.sort_by(runner => (runner.torso.time, runner.lane))
  xs = find_xs(times, Set.of(runners.map(runner => runner.torso)))
  var csv = "bib,lane,x,confirmed,picture\n"
  for Sighting { lane, torso } in runners {
    x = xs.get(torso) else panic("it was kept")
    csv.add(",{lane},{x},no,{id}\n")
  }

  stays.sort_by(stay => (stay.from, stay.lane))
  warnings = stays.map(stay => {
    "lane {stay.lane} isn't clear from {exact_seconds(stay.from)} to {exact_seconds(stay.to)}"
  })

  Suggestions { csv, warnings }
}

// One pass finds them all, since a search for each would be slow with a large field.
fn find_xs(times: Timetable, stamps: Set<Stamp>) -> Map<Stamp, Int> {
  var xs = Map<Stamp, Int>()
  for x, slot in times.slots {
    if slot is :column(stamp) and stamps.has(stamp) { xs[stamp] = x }
  }

  xs
}
