// Turns panels into a PNG. The file is a head, some *parts* and a tail. A part is some rows, and
// can be painted by itself.
import io
import ./adler { Adler }
import ./capture { Stamp }
import ./layout { Layout }
import ./marks { Mark }
import ./pixels { Color, band_rows, band_size, plane }
import ./png
import ./ruler { Ruler }
import ./shelf { Panel, Shelf }
import ./timetable { Timetable, falls, rises }

// The way that the runners move, as the camera sees them. The winner is at that end of the picture.
pub type Direction = left | right

// With a `color`, the picture is that one alone, in shades of gray.
pub data Look { direction: Direction, color: Color? }

// The picture would have more columns than a PNG can hold.
pub data TooWide {}

// A part is as many whole bands as fit in this, or else one.
const part_bytes = 1 << 20

pub fn timetable_of(gun: u64, take layout: Layout, direction: Direction) -> Timetable {
  // From the winner's end, the timetable is the layout.
  claim result.gun == gun
  claim result.slots
    == if direction is :right { (old layout).slots.reversed() } else { (old layout).slots }
  claim if direction is :right { falls(result.slots) } else { rises(result.slots) }

  var slots = layout.into_slots()
  if direction is :right { slots.reverse() }
  Timetable { gun, slots }
}

// Returns an unconfirmed mark for each lane, which has no x if nobody arrived there.
pub fn suggest(times: Timetable, id: Str, arrivals: [Stamp?]) -> List<Mark> {
  List.filled_by(arrivals.size, i => {
    x = arrivals[i].map(stamp => times.slots.find(:column(stamp)) else panic("it was kept"))
    Mark { lane: i + 1, x, confirmed: :no, picture: id }
  })
}

// `height` leaves out the ruler. A Picture doesn't keep its timetable, which takes megabytes.
pub type Picture { width: Size, height: Size, look: Look, ruler: Ruler }

pub fn Picture.new(times: Timetable, height: Size, look: Look) -> Picture {
  Picture { width: times.slots.size, height, look, ruler: Ruler.new(times) }
}

fn Picture.pixel(self) -> png.Pixel {
  if @look.color is none { :rgb } else { :gray }
}

// How many bytes of the file a row takes.
pub fn Picture.row_size(self) -> Size { png.row_size(@pixel().size * @width) }

pub fn Picture.head(self, times: Timetable) -> List<u8> {
  require times.slots.size == @width
  claim if succeeds { Timetable.from_png(result) == times }

  note = times.encode()
  if max(note.size, @width) > png.max_size { fail TooWide {} }
  png.head(@width, @height + ruler.height, @pixel(), note)
}

// `count` rows from `top`, which are either all the camera's or all the ruler's.
pub data Part { top: Size, count: Size }

// From the top of the picture.
pub fn Picture.parts(self) -> List<Part> {
  rows = max(part_bytes / (band_rows * @row_size()), 1) * band_rows
  var parts = List<Part>()
  for (start, end) in [(0, @height), (@height, @height + ruler.height)] {
    for top in start..end by rows { parts.push(Part { top, count: min(rows, end - top) }) }
  }

  parts
}

// One core's buffers, which it uses again for each part.
pub type Painter { bands: List<u8> = [], planes: List<u8>, rgb: List<u8>, rows: png.Rows }

pub fn Painter.new() -> Painter {
  planes = List.filled(pixels.planes_size, u8(0))
  Painter { planes, rgb: List.filled(3 * pixels.max_width, u8(0)), rows: png.Rows.new() }
}

// Returns the part's checksum.
pub fn Painter.paint(edit self, picture: Picture, shelf: Shelf, part: Part) -> Adler {
  @rows.start(part.count, picture.pixel().size * picture.width)
  if part.top < picture.height {
    if not shelf.covers(picture.width) { panic("the panels are those of this picture") }
    for panel in shelf.panels { @paint_panel(picture, shelf, panel, part) }
  } else {
    @paint_ruler(picture, part)
  }

  @rows.seal()
}

// The last part that was painted, as it goes in the file.
pub fn Painter.bytes(self) -> [u8] { @rows.bytes() }

fn Painter.paint_panel(edit self, picture: Picture, shelf: Shelf, panel: Panel, part: Part) {
  (width, is_reversed) = (panel.width, picture.look.direction is :right)
  left = if is_reversed { picture.width - panel.first - width } else { panel.first }
  size = pixels.band_count(part.count) * width * band_size
  @bands.grow_to(size + pixels.padded_size(1), 0)
  shelf.read(panel, part.top / band_rows, edit @bands[..size])

  for top in 0..part.count by band_rows {
    pixels.transpose(@bands[3 * top * width..], width, is_reversed, edit @planes)
    for row in 0..min(band_rows, part.count - top) {
      if picture.look.color is some(color) {
        @rows.put(top + row, left, plane(@planes, width, is_reversed, row, color))
        continue
      }

      pixels.weave(
        plane(@planes, width, is_reversed, row, :red),
        plane(@planes, width, is_reversed, row, :green),
        plane(@planes, width, is_reversed, row, :blue),
        edit @rgb[..3 * width],
      )
      @rows.put(top + row, 3 * left, @rgb[..3 * width])
    }
  }
}

fn Painter.paint_ruler(edit self, picture: Picture, part: Part) {
  var gray = List.filled(picture.width, u8(0))
  for y in 0..part.count {
    picture.ruler.draw_row(part.top - picture.height + y, edit gray)
    if picture.pixel() is :gray {
      @rows.put(y, 0, gray)
      continue
    }

    for left in 0..gray.size by pixels.max_width {
      piece = gray[left..].first_items(pixels.max_width)
      pixels.weave(piece, piece, piece, edit @rgb[..3 * piece.size])
      @rows.put(y, 3 * left, @rgb[..3 * piece.size])
    }
  }
}

// Passes the rest of the file, after its head, to `add`, a piece at a time.
pub fn Picture.write_rest(self, shelf: Shelf, add: fn([u8]) fails io.Error) {
  var painter = Painter.new(), checksum = Adler.new()
  for part in @parts() {
    checksum = checksum.then(painter.paint(self, shelf, part))
    add(painter.bytes())
  }

  add(png.tail(checksum))
}
