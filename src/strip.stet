// Takes a capture's columns as they arrive, and keeps those that the picture will show.
import ./activity { Background }
import ./capture { Damage, Header, Stamp, stamp_size }
import ./layout { Column }
import ./pixels
import ./shorten { Margin, Shortener }

// The background follows the light once in this many empty columns. That's several levels a second
// at a usual line rate.
const follow_interval = 256

pub data Settings { tolerance: u8, threshold: Size, margin: Margin }

pub type Strip {
  header: Header,
  settings: Settings,
  background: Background,
  shortener: Shortener,
  offset: Int = capture.header_size,
  previous: Stamp? = none,
  empty_count: Int = 0,
  spare: Column? = none,  // the last column that was removed, whose memory the next one takes
}

// How many bytes of the stream `Strip.new` has to see.
pub fn opening_size(header: Header) -> Size { activity.learning_columns * header.record_size() }

// `opening` is what follows the header. It's only looked at, and still has to be passed to `add`.
pub fn Strip.new(header: Header, settings: Settings, opening: [u8]) -> Strip {
  if opening.is_empty() { fail Damage.no_columns }
  var learned_from = List<[u8]>()
  for record in opening.first_items(opening_size(header)).chunks(header.record_size()) {
    if record.size == header.record_size() { learned_from.push(record[stamp_size..]) }
  }

  if learned_from.is_empty() { fail Damage.cut_short(capture.header_size) }
  shortener = Shortener.new(settings.threshold, settings.margin)
  Strip { header, settings, background: Background.learn(learned_from), shortener }
}

// `record` is shorter than a whole one if the stream ended inside it.
pub fn Strip.add(edit self, record: [u8]) {
  require record.size <= @header.record_size()

  if record.size < @header.record_size() { fail Damage.cut_short(@offset) }
  stamp = Stamp.decode(record)
  dropped_before = if @previous is some(previous) {
    capture.dropped_between(previous, stamp, @offset)
  } else {
    0
  }

  var column = @spare.take() else blank_column(@header.height)
  column.stamp = stamp
  column.dropped_before = dropped_before
  pixels.separate(record[stamp_size..], edit column.pixels)
  column.activity = @background.compare(column.pixels, @settings.tolerance, edit column.changed)
  if column.activity < @settings.threshold {
    @empty_count += 1
    if @empty_count % follow_interval == 0 { @background.follow(column.pixels) }
  }

  @spare = @shortener.add(column)
  @previous = stamp
  @offset += record.size
}

fn blank_column(height: Size) -> Column {
  Column {
    stamp: Stamp { counter: 0, time: 0 },
    pixels: List.filled(pixels.banded_size(height), u8(0)),
    changed: List.filled(pixels.band_count(height), u32(0)),
  }
}

pub fn Strip.finish(take self) -> List<Column> { (take @shortener).finish() }
