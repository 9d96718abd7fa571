// The `results` command: reads its files, and prints the results and their warnings.
import cli
import io
import ./field_results
import ./lane_results
import ./marks
import ./messages { Refusal, warn }
import ./qualify { Room }
import ./start_list { StartList }
import ./stored_times
import ./timetable { Timetable, falls, rises }

pub data Options {
  // list everyone in this CSV, which has bib, name and perhaps team and lane
  start_list: cli.File?,
  qualify: Room?,  // put a Q beside the first N finishers, who go through to the next round
}

pub Options is cli.Cli { start_list as "--start-list FILE", qualify as "--qualify N" }

// `name` is for messages.
data Input { name: Text, text: Text }

// Reads standard input if there's no `path`.
fn Input.read(path: Path?, name: Str) -> Input {
  text = io.reader_or_stdin(path).read_all().into_text()
    else fail Refusal.about(name, "it isn't UTF-8 text")
  Input { name, text }
}

data Printout { csv: Text, warnings: List<Text> }

pub fn run(picture_file: cli.File, marks_file: cli.FileOrDash, options: Options) {
  // Every file is read before any is parsed, so one that can't be read is reported first.
  (times, id) = stored_times.read(picture_file)
  list_input = options.start_list.map(file => Input.read(file.path(), file.text()))
  marks_input = Input.read(marks_file.path(), marks_file.text())

  list = list_input.map(input => StartList.parse(input.text) catch bad {
    fail Refusal.about(input.name, "{bad}")
  })

  printout = rank(times, id, list, marks_input.text, options.qualify) catch bad {
    fail Refusal.about(marks_input.name, "{bad}")
  }

  io.write_stdout(printout.csv)
  for warning in printout.warnings { warn(warning) }
}

// Each of its failures is a problem with the marks.
fn rank(
  times: Timetable,
  id: Str,
  list: read StartList?,
  marks_text: Str,
  room: Room?,
) -> Printout {
  proved require rises(times.slots) or falls(times.slots)

  if list is some(field) {
    standings = field_results.rank(times, id, field, marks.parse_for_field(marks_text))
    Printout { csv: standings.report(field, room), warnings: standings.warnings(room) }
  } else {
    given = marks.parse_by_lane(marks_text)
    placings = lane_results.rank(times, id, given)
    warnings = lane_results.warnings(placings, given, room)
    Printout { csv: lane_results.report(placings, room), warnings }
  }
}
