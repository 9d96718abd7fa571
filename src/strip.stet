// Takes a capture's columns as they arrive, and decides which ones the picture will show. It holds
// no pixels, and its plans say where in the capture to find them.
import ./activity { Background, Envelope }
import ./capture { Damage, Header, Stamp, stamp_size }
import ./lanes { Spotter }
import ./layout { Column, Layout }
import ./panel { Plan, Source }
import ./shorten { Margin, Shortener }

// The background follows the light once in this many empty columns. That's several levels a second
// at a usual line rate.
const follow_interval = 256

// Nothing is suggested sooner than `after` the gun.
pub data Settings {
  tolerance: u8,
  threshold: Size,
  margin: Margin,
  lanes: List<lanes.Rows>,
  after: Duration,
}

pub type Strip {
  pub readonly header: Header,
  threshold: Size,
  panel_width: Size,
  background: Background,
  shortener: Shortener,
  spotter: Spotter,
  layout: Layout = Layout.new(),
  pub readonly offset: Size = capture.header_size,  // that of the next record
  planned_at: Size = 0,                             // what `offset` was when plans were last made
  previous: Stamp? = none,
  empty_count: Int = 0,
}
  claim @background.levels.size == 3 * @header.height

// How many bytes of the stream `Strip.new` has to see.
pub fn opening_size(header: Header) -> Size { activity.learning_columns * header.record_size() }

// `opening` is what follows the header. It's only looked at, and still has to be passed to `add`.
pub fn Strip.new(header: Header, settings: Settings, opening: [u8]) -> Strip {
  if opening.is_empty() { fail Damage.no_columns }
  var learned_from = List<[u8]>()
  for record in opening.first_items(opening_size(header)).chunks(header.record_size()) {
    if record.size == header.record_size() { learned_from.push(record[stamp_size..]) }
  }

  if learned_from.is_empty() { fail Damage.cut_short(capture.header_size) }
  Strip {
    header,
    threshold: settings.threshold,
    panel_width: panel.width_for(header),
    background: Background.learn(learned_from, settings.tolerance),
    shortener: Shortener.new(settings.threshold, settings.margin),
    spotter: Spotter.new(settings.lanes, i128(header.gun) + i128(settings.after.micros()) * 1000),
  }
}

// Takes the next whole records, and their envelope.
pub fn Strip.add(edit self, records: [u8], envelope: Envelope) {
  require envelope.record_size() == @header.record_size()
  require records.size % @header.record_size() == 0
  proved require envelope.encloses(records)

  size = @header.record_size()
  @background.narrow_to(envelope)
  for n in 0..records.size / size {
    invariant @background.is_narrowed_to(envelope) and @header == old @header

    prove envelope.holds(capture.record_at(records, size, n)[stamp_size..])
    @add_record(records[n * size..n * size + size], envelope)
  }
}

fn Strip.add_record(edit self, record: [u8], envelope: Envelope) {
  proved require record.size == @header.record_size()
  proved require envelope.holds(record[stamp_size..]) and @background.is_narrowed_to(envelope)
  claim @background.is_narrowed_to(envelope) and @header == old @header

  stamp = Stamp.decode(record)
  dropped_before = if @previous is some(previous) {
    capture.dropped_between(previous, stamp, @offset)
  } else {
    0
  }

  activity = @background.compare(record[stamp_size..])
  changed = if @spotter.needs_rows(activity) { copy @background.changed } else { [] }
  if activity < @threshold {
    @empty_count += 1
    if @empty_count % follow_interval == 0 { @background.follow(record[stamp_size..], envelope) }
  }

  _ = @shortener.add(Column { stamp, dropped_before, offset: @offset, changed, activity })
  @previous = stamp
  @offset += record.size
}

// Plans panels for the columns that are sure to be kept by now, or at the end for all the rest.
// A plan's columns were either all added since the last call, or all before it and in a row.
pub fn Strip.plan(edit self, has_ended: Bool = false) -> List<Plan> {
  // Each column that leaves the shortener enters the layout, once and in order.
  claim @stamps() == (old self).stamps()
  claim if has_ended { @shortener.held().is_empty() }

  var plans = List<Plan>(), was_earlier = false
  kept = if has_ended { @shortener.finish() } else { @shortener.take_kept() }
  for column in kept {
    first = @layout.slots.size
    @layout.add(column)
    @spotter.see(column)
    is_earlier = column.offset < @planned_at
    for x in first..@layout.slots.size {
      source = Source.of(@layout.slots[x], column.offset)
      if is_earlier == was_earlier
          and edit plans.last() is some(plan)
          and plan.sources.size < @panel_width {
        plan.sources.push(source)
      } else {
        plans.push(Plan { first: x, sources: [source] })
      }

      was_earlier = is_earlier
    }
  }

  @planned_at = @offset
  plans
}

// Those of all the columns that have been added and not removed.
spec fn Strip.stamps(self) -> [Stamp] {
  @layout.slots.filter_map(slot => slot.stamp()) + @shortener.held().map(column => column.stamp)
}

// No later plan has a column from before this offset.
pub fn Strip.needed_from(self) -> Size { @shortener.first_held()?.offset else @offset }

// Returns the layout, and the column in which each lane's runner arrives.
pub fn Strip.finish(take self) -> (Layout, List<Stamp?>) {
  (take @layout, (take @spotter).finish())
}
