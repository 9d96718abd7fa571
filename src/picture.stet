// Turns columns into a PNG, a band of rows at a time.
import ./adler { Adler }
import ./capture { Header, Stamp }
import ./layout { Column }
import ./marks { Mark }
import ./pixels { Color, band_rows }
import ./png
import ./ruler { Ruler }
import ./timetable { Slot, Timetable }

// The way that the runners move, as the camera sees them. The winner is at that end of the picture.
pub type Direction = left | right

// With a `color`, the picture is that one alone, in shades of gray.
pub data Look { direction: Direction, color: Color? }

// The picture would have more columns than a PNG can hold.
pub data TooWide {}

// Writing the file is the slow part, so more painters than this would only take more memory.
const painter_count = 4

// Gaps and seams are drawn as dashes of a color on black.
table Marker | rgb: [u8; 3]  | dash_rows: Size {
  gap        | [255, 0, 255] | 8
  seam       | [0, 200, 255] | 2
}

// In shades of gray, a marker is white and black whichever color is shown.
fn Marker.column(self, height: Size, look: Look) -> List<u8> {
  var column = List.filled(pixels.banded_size(height), u8(0))
  for row in 0..height {
    if row / @dash_rows % 2 == 1 { continue }
    for color in Color.all {
      column[pixels.position(row, color)] = if look.color is none { @rgb[Int(color)] } else { 255 }
    }
  }

  column
}

// Returns the pixels for each slot.
fn sources(slots: [Slot], columns: [Column], gap: [u8], seam: [u8]) -> List<[u8]> {
  var found = List<[u8]>(), next: Size = 0
  for slot in slots {
    match slot {
      :column(stamp) => {
        if columns[next].stamp != stamp { panic("the slots are those of these columns") }
        found.push(columns[next].pixels)
        next += 1
      }
      :gap(_) => found.push(gap)
      :seam(_) => found.push(seam)
    }
  }

  found
}

// One core's buffers, which it uses again for each band.
type Painter {
  planes: List<u8> = [],
  rgb: List<u8> = [],
  rows: png.Rows = png.Rows.new(),
  checksum: Adler = Adler.new(),
}

fn Painter.paint(edit self, columns: [[u8]], band: Size, height: Size, look: Look) {
  width = columns.size

  // Rows that are an odd number of cache lines apart don't evict each other.
  stride = width.round_up(128) + 64
  @planes.grow_to(pixels.band_size * stride, 0)
  @rgb.grow_to(3 * width, 0)
  pixels.transpose(columns, band, edit @planes, u32(stride))

  count = min(band_rows, height - band * band_rows)
  @rows.start(count, if look.color is none { 3 * width } else { width })
  for row in 0..count {
    starts = Color.all.map(color => pixels.position(row, color) * stride)
    if look.direction is :right {
      for start in starts { pixels.mirror(edit @planes[start..start + width]) }
    }

    if look.color is some(color) {
      @rows.put(row, 0, @planes[starts[Int(color)]..][..width])
    } else {
      pixels.weave(
        @planes[starts[0]..][..width],
        @planes[starts[1]..][..width],
        @planes[starts[2]..][..width],
        edit @rgb,
      )
      @rows.put(row, 0, @rgb)
    }
  }

  @checksum = @rows.seal()
}

pub type Picture {
  pub readonly timetable: Timetable,
  height: Size,
  look: Look,
  columns: List<Column>,
  slots: List<Slot>,  // in order of time, as `columns` is
}

pub fn Picture.new(header: Header, take columns: List<Column>, look: Look) -> Picture {
  // From the winner's end, the timetable has each column's own stamp, in order, and every gap.
  claim result.timetable.gun == header.gun
  claim result.slots == layout.lay_out(old columns)
  claim result.slots.filter_map(slot => slot.stamp()) == (old columns).map(column => column.stamp)
  claim result.timetable.slots
    == if look.direction is :right { result.slots.reversed() } else { result.slots }

  slots = layout.lay_out(columns)
  shown = if look.direction is :right { slots.reversed() } else { slots }
  timetable = Timetable { gun: header.gun, slots: shown }
  Picture { timetable, height: header.height, look, columns, slots }
}

// Returns an unconfirmed mark for each lane, which has no x if nobody arrived there.
pub fn Picture.suggest(self, arrivals: [Stamp?]) -> List<Mark> {
  id = @timetable.id()
  List.filled_by(arrivals.size, i => {
    Mark { lane: i + 1, x: arrivals[i].map(stamp => @x_of(stamp)), confirmed: :no, picture: id }
  })
}

fn Picture.x_of(self, stamp: Stamp) -> Int {
  @timetable.slots.find(:column(stamp)) else panic("each column has a slot")
}

// Passes the file to `add`, a piece at a time.
pub fn Picture.write<E>(self, add: fn([u8]) fails E) {
  note = @timetable.encode()
  if max(note.size, @slots.size) > png.max_size { fail TooWide {} }
  pixel: png.Pixel = if @look.color is none { :rgb } else { :gray }
  add(png.head(@slots.size, @height + ruler.height, pixel, note))

  (gap, seam) = (Marker.gap.column(@height, @look), Marker.seam.column(@height, @look))
  columns = sources(@slots, @columns, gap, seam)
  bands = pixels.band_count(@height)
  var painters = List.filled(painter_count, Painter {}), checksum = Adler.new()
  for first in 0..bands by painter_count {
    painters.truncate(bands - first)
    painters.parallel_each((i, edit painter) => painter.paint(columns, first + i, @height, @look))
    for painter in painters {
      add(painter.rows.bytes())
      checksum = checksum.then(painter.checksum)
    }
  }

  width = @slots.size
  scale = Ruler.new(@timetable)
  var rows = png.Rows.new(), gray = List.filled(width, u8(0)), rgb = List.filled(3 * width, u8(0))
  for y in 0..ruler.height {
    scale.draw_row(y, edit gray)
    pixels.weave(gray, gray, gray, edit rgb)
    rows.start(1, pixel.size * width)
    rows.put(0, 0, if pixel is :gray { gray[..] } else { rgb[..] })
    checksum = checksum.then(rows.seal())
    add(rows.bytes())
  }

  add(png.tail(checksum))
}
