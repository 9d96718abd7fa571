// The time scale below the picture.
import ./clock { hundredth, official_hundredths, official_time }
import ./timetable { Timetable }

pub const height = 22
const paper: u8 = 32
const ink: u8 = 235

// Labels go on multiples of these numbers of hundredths, where the line rate leaves room for them.
const label_steps = [1, 5, 10, 50, 100, 500]
const label_top = 10

// A glyph is 3 dots wide and 5 high, and a dot is 2 pixels each way.
const glyph_advance = 8

table glyph(character: u8) -> u16 {
  '0'  => 0b111_101_101_101_111
  '1'  => 0b010_110_010_010_111
  '2'  => 0b111_001_111_100_111
  '3'  => 0b111_001_111_001_111
  '4'  => 0b101_101_111_001_001
  '5'  => 0b111_100_111_001_111
  '6'  => 0b111_100_111_101_111
  '7'  => 0b111_001_001_001_001
  '8'  => 0b111_101_111_101_111
  '9'  => 0b111_101_111_001_111
  ':'  => 0b000_010_000_010_000
  '.'  => 0b000_000_000_000_010
  else => 0
}

// The last column of a hundredth.
data Tick { x: Size, label: Text? }

fn ticks(times: Timetable) -> List<Tick> {
  var found = List<Tick>()
  for x in 1..times.slots.size {
    (:column(left), :column(right)) = (times.slots[x - 1], times.slots[x]) else continue
    (earlier, later) = (min(left.time, right.time), max(left.time, right.time))
    if earlier < times.gun { continue }
    hundredths = official_hundredths(earlier - times.gun)
    if hundredths == official_hundredths(later - times.gun) { continue }

    label = official_time(earlier - times.gun)
    room = i128(later - earlier) * i128((label.size + 1) * glyph_advance)
    is_labeled = label_steps.any(step => hundredths % step == 0 and step * hundredth >= room)
    found.push(Tick {
      x: if left.time == earlier { x - 1 } else { x },
      label: if is_labeled { label } else { none },
    })
  }

  found
}

data Label { left: Size, text: Text }
data Stroke { x: Size, length: Size }

// It's drawn a row at a time, since a wide picture's would take megabytes.
pub type Ruler { strokes: List<Stroke>, labels: List<Label> }

pub fn Ruler.new(times: Timetable) -> Ruler {
  var strokes = List<Stroke>(), labels = List<Label>(), free_from = 0
  for tick in ticks(times) {
    var length = 4
    if tick.label is some(text) {
      // A seam can bring two labels too close, and then the second is left out.
      left = tick.x + 1 - text.size * glyph_advance / 2
      right = left + text.size * glyph_advance
      if free_from <= left and right <= times.slots.size {
        labels.push(Label { left, text })
        free_from = right + glyph_advance
        length = 8
      }
    }

    strokes.push(Stroke { x: tick.x, length })
  }

  Ruler { strokes, labels }
}

// `row` is gray levels, and is as wide as the picture.
pub fn Ruler.draw_row(self, y: Size, edit row: [u8]) {
  row.fill(paper)
  for stroke in @strokes {
    if y < stroke.length { row[stroke.x] = ink }
  }

  if label_top <= y < label_top + 10 {
    for label in @labels {
      draw_dots(label.text, (y - label_top) / 2, edit row[label.left..])
    }
  }
}

// Draws one of the five lines of dots in a label's glyphs.
fn draw_dots(text: Str, line: Size, edit row: [u8]) {
  for at, character in text.bytes {
    for x in 0..6 {
      is_inked = ((glyph(character) >> (14 - line * 3 - x / 2)) & 1) == 1
      if is_inked { row[at * glyph_advance + x] = ink }
    }
  }
}
