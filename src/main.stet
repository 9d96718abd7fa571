// The command line.
import cli
import io
import system
import tasks
import ./capture { Damage, Header }
import ./demo
import ./ending { Ending }
import ./interrupt
import ./lanes
import ./layout
import ./messages { Refusal, warn }
import ./picture { Direction, Look, Picture, TooWide }
import ./pixels { Color }
import ./results_command
import ./save { WouldOverwriteCapture }
import ./scan
import ./shelf { Shelf }
import ./shorten { Margin }
import ./stored_times
import ./stream
import ./strip { Finished, Settings, Strip }
import ./suggestions { Scope, Suggestions }
import ./timetable { Timetable }

// Makes finish pictures from a race camera's columns, and reads times from an official's marks.
type Command =
  // make a finish picture
  | picture(capture: cli.FileOrDash, PictureOptions)
  // turn confirmed marks into times and places
  | results(picture: cli.File, marks: cli.FileOrDash, results_command.Options)
  // list the time of each column of a picture
  | times(picture: cli.File)
  // write the capture of a made-up race
  | demo(DemoOptions)

data PictureOptions {
  out: cli.File,  // where to save the picture, a PNG
  direction: Direction = :right,  // the way that the runners move
  color: Color?,  // show just this color, in shades of gray
  tolerance: u8 = 32,  // a pixel has changed if a color is more than this from the empty track's
  threshold: Size?,  // a column is empty if fewer pixels than this changed (default: 1% of them)
  margin: Margin = 40,  // how many columns stay at each end of an empty stretch
  lanes: Int?,  // suggest marks for this many lanes of equal height, with lane 1 at the top
  edges: Text?,  // or for lanes between these rows, such as 500,380,290, with lane 1 first
  after: Duration = 0s,  // suggest nothing sooner than this after the gun, such as 95s
  all: Bool,  // suggest every runner in each lane, and not just the first
}

data DemoOptions {
  out: cli.File?,  // where to save the capture, in place of standard output
}

Command is cli.Cli

PictureOptions is cli.Cli {
  out as "-o --out PICTURE"
  direction as "--direction"
  color as "--color"
  edges as "--edges ROWS"
}

DemoOptions is cli.Cli { out as "-o --out CAPTURE" }

// Returns false if the capture ends first, or is interrupted.
fn fill(edit reader: io.Reader, size: Size) -> Bool {
  (reader.fill(size) >= size) catch io.Error { reason: :canceled, .. } { false }
}

fn read_header(edit reader: io.Reader) -> Header {
  _ = fill(edit reader, capture.header_size)
  header = Header.decode(reader.buffered())
  reader.skip(capture.header_size)
  header
}

// Buffers the columns that the track is learned from, one at a time, since damage ends the wait.
fn read_opening(edit reader: io.Reader, header: Header) {
  while strip.needs_more(header, reader.buffered()) {
    size = (reader.buffered().size + 1).round_up(header.record_size())
    if not fill(edit reader, size) { return }
  }
}

fn PictureOptions.scope(self) -> Scope {
  if @all { :every_runner } else { :first_in_lane }
}

fn chosen_lanes(options: PictureOptions, height: Size) -> List<lanes.Rows> {
  if options.lanes is some(count) {
    return lanes.even(count, height)
      else fail Refusal { message: "--lanes must be from 1 to the capture's height, {height}" }
  }

  listed = options.edges else return []
  edges = listed.split(',').filter_map(edge => edge.to_int())
  if edges.size == listed.split(',').count() and lanes.between(edges, height) is some(found) {
    return found
  }

  fail Refusal { message: "--edges must be two or more rows from 0 to {height}, rising or falling" }
}

fn chosen_settings(options: PictureOptions, height: Size) -> Settings {
  Settings {
    tolerance: options.tolerance,
    threshold: options.threshold else height.ceil_div(100),
    margin: options.margin,
    lanes: chosen_lanes(options, height),
    after: options.after,
    scope: options.scope(),
  }
}

// `io.open_stdin` passes over a regular file that's open for writing too, or partly read.
fn stat_stdin_file() -> system.Stat? {
  stat = try io.stat("/dev/stdin")
  if stat.kind is :file { stat } else { none }
}

// Opens standard input if there's no `path`, and returns none if that has to be read as a pipe.
fn open_capture(path: Path?, options: PictureOptions) -> io.File? {
  file = if path is some(named) { io.open(named) } else { io.open_stdin() }
  source: system.Stat? = if file is some(opened) { opened.stat() } else { stat_stdin_file() }
  if source is some(stat) and io.stat(options.out.path()) is some(out) and stat.is_same_file(out) {
    fail WouldOverwriteCapture {}
  }

  file
}

fn read_capture(
  file: read io.File?,
  edit reader: io.Reader,
  options: PictureOptions,
) -> (Finished, Shelf) {
  // Activity is judged as the user asked. The usual threshold is 1% of the height, rounded up.
  claim before Strip.new(header, settings, _) {
    settings.tolerance == options.tolerance
      and settings.margin == options.margin
      and settings.threshold == (options.threshold else (header.height + 99) / 100)
  }

  header = read_header(edit reader)
  settings = chosen_settings(options, header.height)

  read_opening(edit reader, header)
  (begun, opening) = (Strip.new(header, settings, reader.buffered()), reader.buffered())

  // Some special files can be read at any offset, but don't know their size.
  if file is some(opened) and reader.size() is some(size) and size > opening.size {
    core_count = scan.cores_for(header, size)
    var panels = Shelf.beside(options.out.path(), core_count)
    ended = scan.read(opened, size, core_count, begun, options.color, edit panels)
    return (ended, panels)
  }

  var panels = Shelf.beside(options.out.path(), stream.packer_count)
  ended = stream.read(file, opening, begun, options.color, edit panels)
  (ended, panels)
}

// Returns the picture, the head of its file and the suggested marks.
fn compose(take finished: Finished, look: Look, scope: Scope) -> (Picture, List<u8>, Suggestions) {
  // The times that are saved are those of every kept column, with its gap and seam.
  spec slots = layout.laid_out((old finished).layout.columns)
  claim if succeeds {
    Timetable.from_png(result.1) is some(saved)
      and saved.gun == (old finished).header.gun
      and saved.slots == if look.direction is :right { slots.reversed() } else { slots }
  }

  // The picture is drawn to the same width, and the same way round.
  claim if succeeds {
    result.0.width == slots.size
      and result.0.height == (old finished).header.height
      and result.0.look == look
  }

  (header, arrivals) = (finished.header, finished.arrivals)
  times = picture.timetable_of(header.gun, finished.into_layout(), look.direction)
  made = Picture.new(times, header.height, look)
  head = made.head(times) catch TooWide(_) {
    fail Refusal { message: "the picture is too wide for a PNG" }
  }

  id = timetable.picture_id(head) else panic("the head was just made")
  (made, head, suggestions.make(scope, arrivals, header, times, id))
}

// What there is to tell once a picture is saved.
data Findings { ending: Ending, suggested: Suggestions }

// Reads the capture and saves its picture.
fn develop(
  source: cli.FileOrDash,
  file: read io.File?,
  edit reader: io.Reader,
  options: PictureOptions,
) -> Findings {
  (finished, panels) = read_capture(file, edit reader, options) catch Damage(damage) {
    fail Refusal.about(source.text(), damage.message())
  }

  has_grown = file is some(opened) and reader.size() is some(size) and opened.size() > size
  ended = Ending { ..finished.ending, has_grown }
  look = Look { direction: options.direction, color: options.color }
  (made, head, suggested) = compose(finished, look, options.scope())
  save.picture(options.out.path(), made, head, panels)
  Findings { ending: ended, suggested }
}

// Returns the exit code.
fn make_picture(source: cli.FileOrDash, options: PictureOptions) -> u8 {
  // The capture is only read once its picture has somewhere to go.
  claim before read_header(_) { save.rehearse returned _ }

  // A capture that's found to have broken off never exits with 0.
  claim if succeeds { result is 0 | 3 and save.picture returned _ }
  claim if succeeds and result == 0 {
    (every read_capture returned got { got.0.ending.damage is none })
      and (every develop returned found { not found.ending.has_grown })
      and every interrupt.catching<Findings> returned caught { not caught.1 }
  }

  // As a `where` on the options, this would keep the limits check from tracing --out.
  if options.lanes is not none and options.edges is not none {
    fail cli.invalid("finish", "give --lanes or --edges, and not both")
  }

  has_lanes = options.lanes is not none or options.edges is not none
  if options.all and not has_lanes { fail cli.invalid("finish", "--all needs --lanes or --edges") }

  // A live race can't be sent again, so a mistake mustn't wait for it to end.
  file = open_capture(source.path(), options)
  save.rehearse(options.out.path())

  // A signal that also ends the camera may be seen after the pipe's end, so it counts until the
  // picture is saved.
  var reader = if file is some(opened) { opened.reader() } else { io.stdin() }
  var (found, is_interrupted) = if reader.size() is none {
    interrupt.catching(() => develop(source, file, edit reader, options))
  } else {
    (develop(source, file, edit reader, options), false)
  }

  if is_interrupted { found.ending.interrupt() }
  for warning in found.ending.warnings(source.text()) + found.suggested.warnings { warn(warning) }
  if has_lanes { io.write_stdout(found.suggested.csv) }
  if found.ending.is_whole() { 0 } else { 3 }
}

fn run(command: Command) -> u8 {
  match command {
    :picture(source, options) => return make_picture(source, options)
    :results(picture_file, marks_file, options) =>
      results_command.run(picture_file, marks_file, options)
    :times(picture_file) => stored_times.print(picture_file)
    :demo(options) => io.save_or_print(options.out?.path(), add => demo.write(add))
  }

  0
}

fn report(exit_code: u8, message: Str) -> u8 {
  warn(message)
  exit_code
}

fn main() -> u8 {
  // 3 only ever means that a picture was saved.
  claim if result == 3 { save.picture returned _ }

  command = cli.read<Command>("finish") catch e { return cli.report(e) }
  run(command) catch e {
    match e {
      cli.Error(error) => cli.report(error)
      Refusal(refusal) => report(1, refusal.message)
      WouldOverwriteCapture(_) => report(1, "the picture would overwrite the capture")
      io.Error(error) => report(2, error.unquoted())
    }
  }
}
