// The `picture` command. `run` opens the capture, calls `read_and_save`, and prints what was found.
import cli
import io
import ./capture { Damage }
import ./ending { Ending }
import ./intake
import ./interrupt
import ./lanes
import ./layout
import ./messages { Refusal, warn }
import ./picture { Direction, Look, Picture, TooWide }
import ./pixels { Color }
import ./save
import ./shelf { Shelf }
import ./shorten { Margin }
import ./sparing
import ./strip { Finished, Settings, Strip }
import ./suggestions { Scope, Suggestions }
import ./timetable { Timetable }

pub data Options {
  out: cli.File,  // where to save the picture, a PNG
  direction: Direction = :right,  // the way that the runners move
  color: Color?,  // show just this color, in shades of gray
  tolerance: u8 = 32,  // a pixel has changed if a color is more than this from the empty track's
  threshold: Size?,  // a column is empty if fewer pixels than this changed (default: 1% of them)
  margin: Margin = 40,  // how many columns stay at each end of an empty stretch
  lanes: Int?,  // suggest marks for this many lanes of equal height, with lane 1 at the top
  edges: Text?,  // or for lanes between these rows, such as 500,380,290, with lane 1 first
  after: Duration = 0s,  // suggest nothing sooner than this after the gun, such as 95s
  all: Bool,  // suggest every runner in each lane, and not just the first
}

pub Options is cli.Cli {
  out as "-o --out PICTURE"
  direction as "--direction"
  color as "--color"
  edges as "--edges ROWS"
}

// Returns the exit code.
pub fn run(source: cli.FileOrDash, options: Options) -> u8 {
  // The capture is only read once its picture has somewhere to go.
  claim before intake.read_header(_) { save.rehearse returned _ }

  // A capture that's found to have broken off never exits with 0.
  claim if succeeds { result is 0 | 3 and save.picture returned _ }
  claim if succeeds and result == 0 {
    (every read_capture returned got { got.0.ending.damage is none })
      and (every read_and_save returned found { not found.ending.has_grown })
      and every interrupt.catching<Findings> returned caught { not caught.1 }
  }

  // As a `where` on the options, this would keep the limits check from tracing --out.
  if options.lanes is not none and options.edges is not none {
    fail cli.invalid("finish", "give --lanes or --edges, and not both")
  }

  has_lanes = options.lanes is not none or options.edges is not none
  if options.all and not has_lanes { fail cli.invalid("finish", "--all needs --lanes or --edges") }

  // A live race can't be sent again, so a mistake mustn't wait for it to end.
  file = intake.open(source.path())
  sparing.refuse_if_source(options.out.path(), file)
  save.rehearse(options.out.path())

  // A signal that also ends the camera may be seen after the pipe's end, so it counts until the
  // picture is saved.
  var reader = if file is some(opened) { opened.reader() } else { io.stdin() }
  var (found, is_interrupted) = if reader.size() is none {
    interrupt.catching(() => read_and_save(source, file, edit reader, options))
  } else {
    (read_and_save(source, file, edit reader, options), false)
  }

  if is_interrupted { found.ending.interrupt() }
  for warning in found.ending.warnings(source.text()) + found.suggested.warnings { warn(warning) }
  if has_lanes { io.write_stdout(found.suggested.csv) }
  if found.ending.is_whole() { 0 } else { 3 }
}

// What there is to tell once a picture is saved.
data Findings { ending: Ending, suggested: Suggestions }

fn read_and_save(
  source: cli.FileOrDash,
  file: read io.File?,
  edit reader: io.Reader,
  options: Options,
) -> Findings {
  (finished, panels) = read_capture(file, edit reader, options) catch Damage(damage) {
    fail Refusal.about(source.text(), damage.message())
  }

  ended = Ending { ..finished.ending, has_grown: intake.has_grown(file, reader) }
  look = Look { direction: options.direction, color: options.color }
  (made, head, suggested) = prepare_to_save(finished, look, options.scope())
  save.picture(options.out.path(), made, head, panels)
  Findings { ending: ended, suggested }
}

fn read_capture(
  file: read io.File?,
  edit reader: io.Reader,
  options: Options,
) -> (Finished, Shelf) {
  // Activity is judged as the user asked. The usual threshold is 1% of the height, rounded up.
  claim before Strip.new(header, settings, _) {
    settings.tolerance == options.tolerance
      and settings.margin == options.margin
      and settings.threshold == (options.threshold else (header.height + 99) / 100)
  }

  header = intake.read_header(edit reader)
  settings = chosen_settings(options, header.height)
  intake.read_columns(file, edit reader, header, settings, options.color, options.out.path())
}

// Returns the picture, the head of its file and the suggested marks.
fn prepare_to_save(
  take finished: Finished,
  look: Look,
  scope: Scope,
) -> (Picture, List<u8>, Suggestions) {
  // The times that are saved are those of every kept column, with its gap and seam.
  spec slots = layout.laid_out((old finished).layout.columns)
  claim if succeeds {
    Timetable.from_png(result.1) is some(saved)
      and saved.gun == (old finished).header.gun
      and saved.slots == if look.direction is :right { slots.reversed() } else { slots }
  }

  // The picture is drawn to the same width, and the same way round.
  claim if succeeds {
    result.0.width == slots.size
      and result.0.height == (old finished).header.height
      and result.0.look == look
  }

  (header, arrivals) = (finished.header, finished.arrivals)
  times = picture.timetable_of(header.gun, finished.into_layout(), look.direction)
  made = Picture.new(times, header.height, look)
  head = made.head(times) catch TooWide(_) {
    fail Refusal { message: "the picture is too wide for a PNG" }
  }

  id = timetable.picture_id(head) else panic("the head was just made")
  (made, head, suggestions.make(scope, arrivals, header, times, id))
}

fn Options.scope(self) -> Scope {
  if @all { :every_runner } else { :first_in_lane }
}

fn chosen_lanes(options: Options, height: Size) -> List<lanes.Rows> {
  if options.lanes is some(count) {
    return lanes.even(count, height)
      else fail Refusal { message: "--lanes must be from 1 to the capture's height, {height}" }
  }

  listed = options.edges else return []
  edges = listed.split(',').filter_map(edge => edge.to_int())
  if edges.size == listed.split(',').count() and lanes.between(edges, height) is some(found) {
    return found
  }

  fail Refusal { message: "--edges must be two or more rows from 0 to {height}, rising or falling" }
}

fn chosen_settings(options: Options, height: Size) -> Settings {
  Settings {
    tolerance: options.tolerance,
    threshold: options.threshold else height.ceil_div(100),
    margin: options.margin,
    lanes: chosen_lanes(options, height),
    after: options.after,
    scope: options.scope(),
  }
}
