// What the scenes in this folder share. A *scene* runs the real main on a simulated machine.
import server/scenarios { CommandResult, HostProcess, read_file_bytes, run_command, write_file }
import ../helpers
import ../main { with_tool }
import ../marks
import ../plain
import ../ruler
import ../samples { faint_green_capture }
import ../timetable { Timetable }

pub fn refused(message: Str) -> CommandResult {
  CommandResult { exit_code: 1, stderr: "finish: {message}\n" }
}

pub fn saved(name: Str) -> List<u8> { read_file_bytes(name) else panic("{name} was saved") }

pub fn saved_times(name: Str) -> Timetable {
  Timetable.from_png(saved(name)) else panic("it has a timetable")
}

pub fn outcome(running: HostProcess) -> CommandResult {
  exit_code = running.wait_for_exit(10s) else panic("it doesn't wait for more")
  CommandResult { exit_code, stdout: running.stdout(), stderr: running.stderr() }
}

// Reads printed suggestions as `results` would.
pub fn lanes_and_xs(suggested: Str) -> List<(Int, Int?)> {
  marks.parse_by_lane(suggested).map(mark => {
    x: Int? = if mark.reading is :x(known) { known } else { none }
    (Int(mark.owner), x)
  })
}

fn ruler_rows(times: Timetable, pixel_size: Int) -> List<List<u8>> {
  scale = ruler.Ruler.new(times)
  List.filled_by(ruler.height, y => {
    var gray = List.filled(times.slots.size, u8(0))
    scale.draw_row(y, edit gray)
    List.filled_by(pixel_size * gray.size, at => gray[at / pixel_size])
  })
}

// Checks the picture `p`, and what was printed with it. `breaks` has the reasons why the capture
// broke off after the race's last column, if it did.
pub fn expect_plain_answer(race: plain.Race, printed: CommandResult, breaks: [Text] = []) {
  expected = race.expected()
  var warnings = copy breaks
  if not breaks.is_empty() {
    warnings.push("the picture stops at {race.seconds_at(race.columns.size - 1)}")
  }

  warnings.extend(expected.warnings)
  expect printed.exit_code == if breaks.is_empty() { 0 } else { 3 }
  expect printed.stderr == warnings.map(warning => "finish: {warning}\n").join("")

  times = saved_times("p")
  expect times.slots == expected.slots
  image = helpers.decode_png(saved("p"))
  expect image.rows[..race.height] == expected.rows
  expect image.rows[race.height..] == ruler_rows(times, image.pixel_size)
  expect lanes_and_xs(printed.stdout) == expected.suggested
}

// The picture of `faint_green_capture` is in p, and a start list for its first two lanes in heat.
pub fn with_green_picture(scene: fn()) {
  options = "--color green --tolerance 5 --margin 1 --edges 3,2,1,0 --direction left"
  with_tool(() => {
    write_file("in", faint_green_capture())
    expect run_command("picture in -o p {options}") == CommandResult {
      stdout: "lane,x,confirmed,picture\n1,3,no,pca0f5eda\n2,12,no,pca0f5eda\n3,12,no,pca0f5eda\n",
    }

    write_file("heat", "bib,name,lane\n12,Runner A,1\n7,Runner B,2\n")
    scene()
  })
}

const heat_list = """
  bib,name,team,lane
  61,Runner A,North,1
  14,Runner B,,2
  230,Runner C,"Harriers, East",3
  8,Runner D,South,4
  97,Runner E,North,5
  45,Runner F,South,6

  """

// The demo race's picture is in p, and `heat_list` is in heat.
pub fn with_heat(scene: fn()) {
  with_tool(() => {
    expect run_command("demo -o race") == CommandResult {}
    expect run_command("picture race -o p") == CommandResult {}
    write_file("heat", heat_list)
    scene()
  })
}
