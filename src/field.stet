// Gives everyone on a start list a place or a status.
import ./field_marks { FieldMark, Owner, Status }
import ./marks { Bib }
import ./results { Finish, Placing }
import ./start_list { StartList }
import ./timetable { Timetable }

const needs_quotes = ascii_set(",\"\r\n")

pub type Fault = no_bib | not_listed | shared_lane | of_runner(Bib, results.Fault)

pub data BadFieldMark { mark: FieldMark, fault: Fault }

pub fn BadFieldMark.message(self) -> Text {
  problem: Text = match @fault {
    :no_bib => "is confirmed, but has no bib"
    :not_listed => "is for nobody on the start list"
    :shared_lane => "needs a bib, since runners share that lane"
    :of_runner(bib, fault) if @mark.owner is :lane(_) => "(bib {bib}) {fault.message}"
    :of_runner(_, fault) => fault.message
  }

  "{@mark.owner.mark_name()} {problem}, on line {@mark.line}"
}

pub data Unplaced { bib: Bib, status: Status }

// The rows of the results, in order.
pub data Standings { placings: List<Placing>, unplaced: List<Unplaced> }

fn bib_of(list: StartList, owner: Owner) -> Bib {
  match owner {
    :bib(bib) if list.runners.has(bib) => bib
    :no_bib(cell) if cell.is_empty() => fail Fault.no_bib
    :bib(_) | :no_bib(_) => fail Fault.not_listed
    :lane(lane) => match list.lanes.get(lane) {
      some(:only(bib)) => bib
      some(:several) => fail Fault.shared_lane
      none => fail Fault.not_listed
    }
  }
}

// One bad mark fails them all, since leaving a runner out would change the others' places.
pub fn rank(times: Timetable, picture_id: Str, list: StartList, marks: [FieldMark]) -> Standings {
  var finishes = List<Finish>(), unplaced = List<Unplaced>(), marked = Set<Int>()
  for mark in marks {
    if mark.confirmed is :no { continue }
    bib = bib_of(list, mark.owner) catch fault { fail BadFieldMark { mark, fault } }
    if mark.picture is some(id) and id != picture_id { fail refusal(mark, bib, :other_picture) }
    if marked.has(bib) { fail refusal(mark, bib, :repeated) }
    match mark.reading {
      :x(x) => {
        finish = results.finish_at(times, bib, x) catch bad { fail refusal(mark, bib, bad.fault) }
        finishes.push(finish)
      }
      :status(status) => unplaced.push(Unplaced { bib, status })
      :remark => fail refusal(mark, bib, :no_x)
    }

    marked.add(bib)
  }

  for bib, _ in list.runners {
    if not marked.has(bib) { unplaced.push(Unplaced { bib, status: :pending }) }
  }

  unplaced.sort_by(runner => (Int(runner.status), runner.bib))
  Standings { placings: results.give_places(finishes), unplaced }
}

fn refusal(mark: FieldMark, bib: Bib, fault: results.Fault) -> BadFieldMark {
  BadFieldMark { mark, fault: :of_runner(bib, fault) }
}

// The csv package would also quote a cell that starts with a byte-order mark.
fn quoted(cell: Str) -> Text {
  if cell.find_in(needs_quotes) is none { return cell }
  "\"{cell.replace("\"", "\"\"")}\""
}

// The cells under `bib,name,team`.
fn runner_cells(list: StartList, bib: Bib) -> Text {
  runner = list.runners.get(bib) else panic("only listed runners are ranked")
  "{bib},{quoted(runner.name)},{quoted(runner.team)}"
}

pub fn Standings.report(self, list: StartList) -> Text {
  var text = "place,bib,name,team,time,seconds,x,status\n"
  for Placing { place, finish } in @placings {
    text.add("{place},{runner_cells(list, finish.runner)},{finish.time_cells()},\n")
  }

  for Unplaced { bib, status } in @unplaced {
    text.add(",{runner_cells(list, bib)},,,,{status.label}\n")
  }

  text
}
