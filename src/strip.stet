// Takes a capture's columns as they arrive, and decides which ones the picture will show. It holds
// no pixels, and its plans say where in the capture to find them.
import ./activity { Background, Envelope, are_medians }
import ./capture { Damage, Header, Stamp, record_at, stamp_in, stamp_size }
import ./history { Delivery, History }
import ./lanes { Spotter }
import ./layout { Column, Layout }
import ./panel { Plan, Source }
import ./pixels
import ./shorten { Margin, Shortener }
import ./timetable { is_before }

// The background follows the light once in this many empty columns. That's several levels a second
// at a usual line rate.
const follow_interval = 256

// Nothing is suggested sooner than `after` the gun.
pub data Settings {
  tolerance: u8,
  threshold: Size,
  margin: Margin,
  lanes: List<lanes.Rows>,
  after: Duration,
}

pub type Strip {
  pub readonly header: Header,
  panel_width: Size,
  background: Background,
  shortener: Shortener,
  spotter: Spotter,
  layout: Layout = Layout.new(),
  count: Size = 0,       // how many records have been added
  planned_at: Size = 0,  // what `count` was when plans were last made
  previous: Stamp? = none,
  empty_count: Int = 0,
  pub readonly history: ProofOnly<History>,
  pub readonly learned: ProofOnly<List<u8>>,  // the first background
}
  // No column is lost unless it's below the threshold, and each has its own record's stamp.
  claim @history.is_in_order() and @history.shortens_to(@kept())
  claim @history.has_followed(@learned, @background.levels)

  // The rest agrees with the history.
  claim @history.threshold == @shortener.threshold and @history.tolerance == @background.tolerance
  claim @count == @history.deliveries.size
  claim every delivery in @history.deliveries { delivery.record.size == @header.record_size() }
  claim @previous == if @count == 0 { none } else { @history.deliveries[@count - 1].stamp() }
  claim @background.levels.size == 3 * @header.height
  claim 1 <= @panel_width <= pixels.max_width
  claim @shortener.keeps_first() or not @layout.columns.is_empty()

  claim every method {
    @header == old @header
      and @learned == old @learned
      and (old @history.deliveries).is_prefix_of(@history.deliveries)
      and @history.threshold == old @history.threshold
      and @history.tolerance == old @history.tolerance
  }

// All the columns that have been added and not removed.
spec fn Strip.kept(self) -> [Column] { @layout.columns + @shortener.held() }

// Where the next record is in the capture.
pub fn Strip.offset(self) -> Size { @header.offset_of(@count) }

// How many bytes of the stream `Strip.new` has to see.
pub fn opening_size(header: Header) -> Size { activity.learning_columns * header.record_size() }

// `opening` is what follows the header. It's only looked at, and still has to be passed to `add`.
pub fn Strip.new(header: Header, settings: Settings, opening: [u8]) -> Strip {
  claim succeeds == (opening.size >= header.record_size())
  claim if succeeds {
    result.header == header
      and result.history.deliveries.is_empty()
      and result.history.threshold == settings.threshold
      and result.history.tolerance == settings.tolerance
  }

  // The empty track is learned from the first 31 columns, or from all if there are fewer.
  spec size = header.record_size()
  claim if succeeds {
    are_medians(
      result.learned,
      range_list(0, min(opening.size / size, 31))
        .map(n => record_at(opening, size, n)[stamp_size..]),
    )
  }

  if opening.is_empty() { fail Damage.no_columns }
  record_size = header.record_size()
  var learned_from = List<[u8]>()
  for n in 0..min(opening.size / record_size, activity.learning_columns) {
    learned_from.push(opening[n * record_size + stamp_size..n * record_size + record_size])
  }

  if learned_from.is_empty() { fail Damage.cut_short(capture.header_size) }
  background = Background.learn(learned_from, settings.tolerance)
  Strip {
    header,
    history: proof_only(
      History { tolerance: settings.tolerance, threshold: settings.threshold, deliveries: [] }
    ),
    learned: proof_only(background.levels),
    panel_width: panel.width_for(header),
    background,
    shortener: Shortener.new(settings.threshold, settings.margin),
    spotter: Spotter.new(settings.lanes, i128(header.gun) + i128(settings.after.micros()) * 1000),
  }
}

// Takes the next whole records, and their envelope.
pub fn Strip.add(edit self, records: [u8], envelope: Envelope) {
  require envelope.record_size() == @header.record_size()
  require records.size % @header.record_size() == 0
  proved require envelope.encloses(records)

  // The history gains these records, and nothing else.
  claim if succeeds {
    @history.deliveries.flat_map(delivery => delivery.record)
      == (old @history.deliveries).flat_map(delivery => delivery.record) + records
  }

  // Records are only refused if a counter or a timestamp doesn't rise.
  claim if fails {
    any n in 0..records.size / @header.record_size() { not (old self).is_next(records, n) }
  }

  size = @header.record_size()
  @background.narrow_to(envelope)
  for n in 0..records.size / size {
    // If a record moves the background, the suspects are found again.
    invariant @background.is_narrowed_to(envelope)
    invariant @previous
      == if n == 0 { old @previous } else { stamp_in(record_at(records, size, n - 1)) }
    invariant @history.deliveries.flat_map(delivery => delivery.record)
      == (old @history.deliveries).flat_map(delivery => delivery.record) + records[..n * size]

    prove envelope.holds(record_at(records, size, n)[stamp_size..])
    @add_record(records[n * size..n * size + size], envelope)
  }
}

// Whether record `n` was taken after the one before it, which may have been in the last batch.
spec fn Strip.is_next(self, records: [u8], n: Int) -> Bool {
  require 0 <= n < records.size / @header.record_size()

  size = @header.record_size()
  before = if n == 0 { @previous } else { stamp_in(record_at(records, size, n - 1)) }
  if before is some(earlier) {
    is_before(earlier, stamp_in(record_at(records, size, n)))
  } else {
    true
  }
}

fn Strip.add_record(edit self, record: [u8], envelope: Envelope) {
  proved require record.size == @header.record_size()
  proved require envelope.holds(record[stamp_size..]) and @background.is_narrowed_to(envelope)
  claim @background.is_narrowed_to(envelope)
  claim fails == (old @previous is some(earlier) and not is_before(earlier, stamp_in(record)))
  spec delivery = Delivery { record, track: (old @background).levels }
  claim if succeeds { @history.deliveries == old @history.deliveries + [delivery] }

  stamp = Stamp.decode(record)
  dropped_before = if @previous is some(previous) {
    capture.dropped_between(previous, stamp, @offset())
  } else {
    0
  }

  activity = @background.compare(record[stamp_size..])
  changed = if @spotter.needs_rows(activity) { copy @background.changed } else { [] }
  if activity < @shortener.threshold {
    @empty_count += 1
    if @empty_count % follow_interval == 0 { @background.follow(record[stamp_size..], envelope) }
  }

  column = Column { stamp, dropped_before, number: @count, changed, activity }
  proof history.adding_keeps_shortened(
    @history,
    @layout.columns + @shortener.held(),
    delivery,
    column,
  )
  proof history.adding_keeps_followed(@history, @learned, delivery, @background.levels)
  @history = proof_only(@history.then(delivery))
  if @shortener.add(column) is some(removed) {
    proof history.removing_keeps_shortened(
      @history,
      @layout.columns + @shortener.decided(),
      removed,
      @shortener.undecided(),
    )
  }

  @previous = stamp
  @count += 1
}

// Plans panels for the columns that are sure to be kept by now. A plan's columns were either all
// added since the last call, or all before it and in a row.
pub fn Strip.plan(edit self) -> List<Plan> {
  // Each column that leaves the shortener enters the layout, once and in order.
  claim @layout.slots.starts_with((old @layout).slots)
  claim @layout.columns == old @layout.columns + (old @shortener).decided()
  claim @shortener.held() == (old @shortener).undecided() and identical(@history, old @history)

  // Each new x is planned once, from the record whose stamp is listed there.
  claim panel.tile(result, (old @layout).slots.size, @layout.slots.size)
  claim every plan in result { plan.shows(@layout.slots, @header, @history) }

  var plans = List<Plan>(), was_earlier = false
  proof history.kept_columns_follow(@history, @kept())
  kept = @shortener.take_kept()
  for at, column in kept {
    invariant @layout.columns == old @layout.columns + kept[..at]
    invariant panel.tile(plans, (old @layout).slots.size, @layout.slots.size)
    invariant every plan in plans { plan.shows(@layout.slots, @header, @history) }

    first = @layout.slots.size
    @layout.add(column)
    @spotter.see(column)
    is_earlier = column.number < @planned_at
    for x in first..@layout.slots.size {
      invariant panel.tile(plans, (old @layout).slots.size, x)
      invariant every plan in plans { plan.shows(@layout.slots, @header, @history) }

      source = Source.of(@layout.slots[x], @header.offset_of(column.number))
      prove @history.describes(column)
      prove source.is_for(@layout.slots[x], @header, @history)
      if is_earlier == was_earlier
          and edit plans.last() is some(plan)
          and plan.sources.size < @panel_width {
        plan.sources.push(source)
      } else {
        plans.push(Plan { first: x, sources: [source] })
      }

      was_earlier = is_earlier
    }
  }

  @planned_at = @count
  plans
}

// No later plan has a column from before this offset.
pub fn Strip.needed_from(self) -> Size {
  @header.offset_of(@shortener.first_held()?.number else @count)
}

// A whole capture's layout, and the column in which each lane's runner arrives.
pub type Finished {
  pub readonly header: Header,
  pub readonly layout: Layout,
  pub readonly arrivals: List<Stamp?>,
  pub readonly history: ProofOnly<History>,
}
  // The layout runs from the first column to the last, and has all that may not be removed.
  claim @history.shortens_to(@layout.columns)

// Call this once the capture has ended. It also returns the plans for all the rest.
pub fn Strip.finish(take self) -> (Finished, List<Plan>) {
  claim result.0.header == (old self).header and identical(result.0.history, (old self).history)
  claim panel.tile(result.1, (old self).layout.slots.size, result.0.layout.slots.size)
  claim every plan in result.1 {
    plan.shows(result.0.layout.slots, result.0.header, result.0.history)
  }

  @shortener.end_stretch()
  plans = @plan()
  Strip { header, layout, spotter, history: past, .. } = take self
  (Finished { header, layout, arrivals: spotter.finish(), history: past }, plans)
}

pub fn Finished.into_layout(take self) -> Layout { take @layout }
