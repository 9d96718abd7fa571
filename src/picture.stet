// Turns panels into a PNG. The file is a head, some *parts* and a tail. A part is some rows, and
// can be painted by itself.
part proofs/picture

import io
import ./adler { Adler }
import ./layout { Layout }
import ./pixels { Color, band_rows, band_size, plane }
import ./png
import ./ruler { Ruler }
import ./shelf { Panel, Shelf }
import ./timetable { Timetable, falls, rises }

// The way that the runners move, as the camera sees them. The winner is at that end of the picture.
pub type Direction = left | right

// With a `color`, the picture is that one alone, in shades of gray.
pub data Look { direction: Direction, color: Color? }

// The picture would have more columns than a PNG can hold.
pub data TooWide {}

// A part is as many whole bands as fit in this, or else one.
const part_bytes = 1 << 20

pub fn timetable_of(gun: u64, take layout: Layout, direction: Direction) -> Timetable {
  // From the winner's end, the timetable is the layout.
  claim result.gun == gun
  claim result.slots
    == if direction is :right { (old layout).slots.reversed() } else { (old layout).slots }
  claim if direction is :right { falls(result.slots) } else { rises(result.slots) }

  var slots = layout.into_slots()
  if direction is :right { slots.reverse() }
  Timetable { gun, slots }
}

// `height` leaves out the ruler. A Picture doesn't keep its timetable, which takes megabytes.
pub type Picture {
  pub readonly width: Size,
  pub readonly height: Size,
  pub readonly look: Look,
  ruler: Ruler,
}

pub fn Picture.new(times: Timetable, height: Size, look: Look) -> Picture {
  claim result.width == times.slots.size and result.height == height and result.look == look

  Picture { width: times.slots.size, height, look, ruler: Ruler.new(times) }
}

fn Picture.pixel(self) -> png.Pixel {
  if @look.color is none { :rgb } else { :gray }
}

// How many bytes of the file a row takes.
pub fn Picture.row_size(self) -> Size { png.row_size(@pixel().size * @width) }

pub fn Picture.head(self, times: Timetable) -> List<u8> {
  require times.slots.size == @width
  claim if succeeds { Timetable.from_png(result) == times }

  note = times.encode()
  if max(note.size, @width) > png.max_size { fail TooWide {} }
  png.head(@width, @height + ruler.height, @pixel(), note)
}

// `count` rows from `top`, which are either all the camera's or all the ruler's.
pub data Part { top: Size, count: Size }

// From the top of the picture.
pub fn Picture.parts(self) -> List<Part> {
  // They have each row once, and none has rows of both kinds.
  claim are_stacked(result, @height + ruler.height)
  claim every part in result { part.top >= @height or part.top + part.count <= @height }

  rows = max(part_bytes / (band_rows * @row_size()), 1) * band_rows
  var parts = List<Part>()
  var top = 0
  while top < @height + ruler.height {
    end = if top < @height { @height } else { @height + ruler.height }
    count = min(rows, end - top)
    parts.push(Part { top, count })
    top += count
  }

  parts
}

spec fn are_stacked(parts: [Part], height: Int) -> Bool {
  (if parts.last() is some(last) { last.top + last.count } else { 0 }) == height
    and every i, part in parts {
      part.top == if i == 0 { 0 } else { parts[i - 1].top + parts[i - 1].count }
    }
}

// How many x's come before the one that has level `at` of a row, in order of time. The winner is at
// the end that the runners move toward.
spec fn Picture.order_of(self, at: Int) -> Int {
  x = if @look.color is none { at / 3 } else { at }
  if @look.direction is :right { @width - 1 - x } else { x }
}

spec fn Picture.color_of(self, at: Int) -> Int {
  match @look.color {
    none => at % 3
    some(:red) => 0
    some(:green) => 1
    some(:blue) => 2
  }
}

spec fn Picture.level_count(self) -> Int {
  if @look.color is none { 3 * @width } else { @width }
}

spec fn Picture.is_in(self, panel: Panel, at: Int) -> Bool {
  panel.first <= @order_of(at) < panel.first + panel.width
}

// What level `at` of row `y` should be, if it's in this panel.
spec fn Picture.level_from(self, panel: Panel, bands: [u8], y: Int, at: Int) -> u8? {
  pixels.banded_level(bands, panel.width, @order_of(at) - panel.first, 3 * y + @color_of(at))
}

// At each of the panel's x's, the rows have the pixels that were packed for that x.
spec fn Picture.shows(self, rows: png.Rows, part: Part, panel: Panel) -> Bool {
  every y in 0..part.count {
    every at in 0..@level_count() {
      if @is_in(panel, at) {
        rows.level(y, at) == @level_from(panel, panel.packed, part.top + y, at)
      }
    }
  }
}

// One core's buffers, which it uses again for each part.
pub type Painter {
  bands: List<u8> = [],
  planes: List<u8>,
  rgb: List<u8>,
  rows: png.Rows,
  has_read_back: ProofOnly<Bool> = proof_only(true),  // whether the shelf gave back what was stored
}

pub fn Painter.new() -> Painter {
  planes = List.filled(pixels.planes_size, u8(0))
  Painter { planes, rgb: List.filled(3 * pixels.max_width, u8(0)), rows: png.Rows.new() }
}

// Returns the part's checksum.
pub fn Painter.paint(edit self, picture: Picture, shelf: Shelf, part: Part) -> Adler {
  require part.top >= picture.height or part.top % band_rows == 0

  // Each x has the pixels that were packed for it, unless a spool gave back something else.
  claim if succeeds and part.top < picture.height {
    shelf.tiles(picture.width)
      and (if shelf.panels.all(panel => panel.is_in_memory()) { @has_read_back })
      and if @has_read_back {
        every panel in shelf.panels { picture.shows(@rows, part, panel) }
      }
  }

  @has_read_back = proof_only(true)
  @rows.start(part.count, picture.pixel().size * picture.width)
  if part.top < picture.height {
    if not shelf.covers(picture.width) { panic("the panels are those of this picture") }
    for done, panel in shelf.panels {
      invariant if @has_read_back {
        every i in 0..done { picture.shows(@rows, part, shelf.panels[i]) }
      }

      @paint_panel(picture, shelf, panel, part)
    }
  } else {
    @paint_ruler(picture, part)
  }

  @rows.seal()
}

// The last part that was painted, as it goes in the file.
pub fn Painter.bytes(self) -> [u8] { @rows.bytes() }

fn Painter.paint_panel(edit self, picture: Picture, shelf: Shelf, panel: Panel, part: Part) {
  proved require @rows.count == part.count, @rows.level_count == picture.level_count()
  proved require part.top % band_rows == 0, panel.first + panel.width <= picture.width
  claim @rows.has_shape_of(old @rows)
  claim if succeeds and @has_read_back { old @has_read_back and picture.shows(@rows, part, panel) }
  claim if succeeds and old @has_read_back and panel.is_in_memory() { @has_read_back }
  claim every y in 0..part.count {
    every at in 0..picture.level_count() {
      picture.is_in(panel, at) or @rows.level(y, at) == (old @rows).level(y, at)
    }
  }

  (width, is_reversed) = (panel.width, picture.look.direction is :right)
  size = pixels.band_count(part.count) * width * band_size
  @bands.grow_to(size + pixels.padded_size(1), 0)
  shelf.read(panel, part.top / band_rows, edit @bands[..size])
  spec skipped = part.top / band_rows * width * band_size
  @has_read_back = proof_only(@has_read_back and appears_at(panel.packed, @bands[..size], skipped))

  for top in 0..part.count by band_rows {
    invariant top % band_rows == 0
    invariant picture.has_painted(old @rows, @rows, panel, @bands, top)

    pixels.transpose(@bands[3 * top * width..], width, is_reversed, edit @planes)
    for row in 0..min(band_rows, part.count - top) {
      invariant picture.has_painted(old @rows, @rows, panel, @bands, top + row)

      paint_row(edit @rows, edit @rgb, @planes, picture, panel, top + row, row)
    }
  }

  prove every y in 0..part.count {
    every at in 0..picture.level_count() {
      if @has_read_back and picture.is_in(panel, at) {
        picture.level_from(panel, @bands, y, at)
          == picture.level_from(panel, panel.packed, part.top + y, at)
      }
    }
  }
}

// Paints the panel's share of row `y`, from a row of the planes. `rgb` is scratch space.
inline fn paint_row(
  edit rows: png.Rows,
  edit rgb: [u8],
  planes: [u8],
  picture: Picture,
  panel: Panel,
  y: Size,
  row: Size,
) {
  proved require rows.level_count == picture.level_count(),
    panel.first + panel.width <= picture.width
  claim rows.has_shape_of(old rows)
  claim every other in 0..rows.count {
    every at in 0..rows.level_count {
      rows.level(other, at)
        == if other == y and picture.is_in(panel, at) {
          picture.turned_level(panel, planes, row, at)
        } else {
          (old rows).level(other, at)
        }
    }
  }

  (width, is_reversed) = (panel.width, picture.look.direction is :right)
  left = if is_reversed { picture.width - panel.first - width } else { panel.first }
  if picture.look.color is some(color) {
    return rows.put(y, left, plane(planes, width, is_reversed, row, color))
  }

  pixels.weave(
    plane(planes, width, is_reversed, row, :red),
    plane(planes, width, is_reversed, row, :green),
    plane(planes, width, is_reversed, row, :blue),
    edit rgb[..3 * width],
  )
  rows.put(y, 3 * left, rgb[..3 * width])
}

fn Painter.paint_ruler(edit self, picture: Picture, part: Part) {
  var gray = List.filled(picture.width, u8(0))
  for y in 0..part.count {
    picture.ruler.draw_row(part.top - picture.height + y, edit gray)
    if picture.pixel() is :gray {
      @rows.put(y, 0, gray)
      continue
    }

    for left in 0..gray.size by pixels.max_width {
      piece = gray[left..].first_items(pixels.max_width)
      pixels.weave(piece, piece, piece, edit @rgb[..3 * piece.size])
      @rows.put(y, 3 * left, @rgb[..3 * piece.size])
    }
  }
}

// Passes the rest of the file, after its head, to `add`, a piece at a time.
pub fn Picture.write_rest(self, shelf: Shelf, add: fn([u8]) fails io.Error) {
  var painter = Painter.new(), checksum = Adler.new()
  for part in @parts() {
    checksum = checksum.then(painter.paint(self, shelf, part))
    add(painter.bytes())
  }

  add(png.tail(checksum))
}
