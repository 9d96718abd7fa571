// Takes a capture's columns as they arrive, and keeps those that the picture will show.
import ./activity { Background, Envelope }
import ./capture { Damage, Header, Stamp, stamp_size }
import ./lanes { Spotter }
import ./layout { Column }
import ./pixels
import ./shorten { Margin, Shortener }

// The background follows the light once in this many empty columns. That's several levels a second
// at a usual line rate.
const follow_interval = 256

// Nothing is suggested sooner than `after` the gun.
pub data Settings {
  tolerance: u8,
  threshold: Size,
  margin: Margin,
  lanes: List<lanes.Rows>,
  after: Duration,
}

pub type Strip {
  header: Header,
  settings: Settings,
  background: Background,
  shortener: Shortener,
  spotter: Spotter,
  kept: List<Column> = [],
  offset: Int = capture.header_size,
  previous: Stamp? = none,
  empty_count: Int = 0,
  spare: Column? = none,  // the last column that was removed, whose memory the next one takes
}

// How many bytes of the stream `Strip.new` has to see.
pub fn opening_size(header: Header) -> Size { activity.learning_columns * header.record_size() }

// `opening` is what follows the header. It's only looked at, and still has to be passed to `add`.
pub fn Strip.new(header: Header, settings: Settings, opening: [u8]) -> Strip {
  if opening.is_empty() { fail Damage.no_columns }
  var learned_from = List<[u8]>()
  for record in opening.first_items(opening_size(header)).chunks(header.record_size()) {
    if record.size == header.record_size() { learned_from.push(record[stamp_size..]) }
  }

  if learned_from.is_empty() { fail Damage.cut_short(capture.header_size) }
  shortener = Shortener.new(settings.threshold, settings.margin)
  spotter = Spotter.new(settings.lanes, i128(header.gun) + i128(settings.after.micros()) * 1000)
  background = Background.learn(learned_from, settings.tolerance)
  Strip { header, settings, background, shortener, spotter }
}

// Takes the next whole records, and their envelope.
pub fn Strip.add(edit self, records: [u8], envelope: Envelope) {
  @background.narrow_to(envelope)
  for record in records.chunks(@header.record_size()) { @add_record(record, envelope) }
  @keep(@shortener.take_kept())
}

fn Strip.add_record(edit self, record: [u8], envelope: Envelope) {
  stamp = Stamp.decode(record)
  dropped_before = if @previous is some(previous) {
    capture.dropped_between(previous, stamp, @offset)
  } else {
    0
  }

  rgb = record[stamp_size..]
  var column = @spare.take() else blank_column(@header.height)
  column.stamp = stamp
  column.dropped_before = dropped_before
  pixels.separate(rgb, edit column.pixels)
  column.activity = @background.compare(rgb)
  column.changed = if @spotter.needs_rows(column.activity) { @background.changed } else { [] }
  if column.activity < @settings.threshold {
    @empty_count += 1
    if @empty_count % follow_interval == 0 { @background.follow(rgb, envelope) }
  }

  @spare = @shortener.add(column)
  @previous = stamp
  @offset += record.size
}

fn blank_column(height: Size) -> Column {
  Column {
    stamp: Stamp { counter: 0, time: 0 },
    pixels: List.filled(pixels.banded_size(height), u8(0)),
  }
}

fn Strip.keep(edit self, take columns: List<Column>) {
  for column in take columns {
    @spotter.see(column)
    @kept.push(Column { ..column, changed: [] })
  }
}

// Returns the columns to show, and the one in which each lane's runner arrives.
pub fn Strip.finish(take self) -> (List<Column>, List<Stamp?>) {
  @keep(@shortener.finish())
  (take @kept, (take @spotter).finish())
}
