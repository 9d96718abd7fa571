// Who is in a race.
import ./numbers { Bib, Lane, number_from_one }
import ./sheet { Sheet }

pub data Runner { name: Text, team: Text, lane: Lane? }

// Who has a lane.
pub type Occupants = only(Bib) | several

pub type StartList {
  pub readonly runners: Map<Bib, Runner> = Map(),
  pub readonly lanes: Map<Lane, Occupants> = Map(),
}
  // `lanes` agrees with the runners.
  claim every bib, runner in @runners {
    if runner.lane is some(lane) {
      @lanes.get(lane) == :only(bib) or @lanes.get(lane) == :several
    }
  }

  claim every lane, occupants in @lanes {
    match occupants {
      :only(bib) => has_lane(@runners, bib, lane)
      :several => any a: Bib {
        any b: Bib {
          a != b and has_lane(@runners, a, lane) and has_lane(@runners, b, lane)
        }
      }
    }
  }

pub spec fn has_lane(runners: Map<Bib, Runner>, bib: Bib, lane: Lane) -> Bool {
  runners.get(bib) is some(runner) and runner.lane == lane
}

fn StartList.add(edit self, bib: Bib, take runner: Runner) {
  require not @runners.has(bib)

  if runner.lane is some(lane) {
    @lanes[lane] = if @lanes.has(lane) { :several } else { :only(bib) }
  }

  @runners[bib] = runner
}

pub fn StartList.parse(text: Str) -> StartList {
  file = Sheet.parse(text)
  (bibs, names) = (file.column("bib"), file.column("name"))
  (teams, lanes) = (file.optional_column("team"), file.optional_column("lane"))

  var list = StartList {}
  for row in file.rows {
    (bib_cell, lane_cell) = (row.cell(bibs), row.cell(lanes))
    if bib_cell.is_empty() { fail row.problem("a runner has no bib") }
    bib = number_from_one(bib_cell)
      else fail row.problem("bib {bib_cell} isn't a whole number from 1")
    if list.runners.has(bib) { fail row.problem("bib {bib} is listed more than once") }

    lane = number_from_one(lane_cell)
    if lane is none and not lane_cell.is_empty() {
      fail row.problem("bib {bib}'s lane {lane_cell} isn't a whole number from 1")
    }

    list.add(bib, Runner { name: row.cell(names), team: row.cell(teams), lane })
  }

  list
}
