// Takes a capture's columns as they arrive, and decides which ones the picture will show. It holds
// no pixels, and its plans say where in the capture to find them.
import ./activity { Background, Envelope, are_medians }
import ./capture { Damage, Header, Stamp, record_at, stamp_in, stamp_size }
import ./ending { Ending }
import ./history { Delivery, History }
import ./lanes { Arrival, Spotter }
import ./layout { Column, Layout }
import ./panel { Plan, Source }
import ./pixels
import ./shorten { Margin, Shortener }
import ./suggestions { Scope }
import ./timetable { is_before }

// The background follows the light once in this many empty columns. That's several levels a second
// at a usual line rate.
const follow_interval = 256

// Nothing is suggested sooner than `after` the gun.
pub data Settings {
  tolerance: u8,
  threshold: Size,
  margin: Margin,
  lanes: List<lanes.Rows>,
  after: Duration,
  scope: Scope = :first_in_lane,
}

pub type Strip {
  pub readonly header: Header,
  panel_width: Size,
  background: Background,
  shortener: Shortener,
  spotter: Spotter,
  layout: Layout = Layout.new(),
  count: Size = 0,       // how many records have been added
  planned_at: Size = 0,  // what `count` was when plans were last made
  previous: Stamp? = none,
  empty_count: Int = 0,
  pub readonly damage: Damage? = none,  // what's wrong with the next record, which ends the capture
  pub readonly history: ProofOnly<History>,
  pub readonly learned: ProofOnly<List<u8>>,  // the first background
}
  // No column is lost unless it's below the threshold, and each has its own record's stamp.
  claim @history.is_in_order() and @history.shortens_to(@kept())
  claim @history.has_followed(@learned, @background.levels)

  // The rest agrees with the history.
  claim @history.threshold == @shortener.threshold and @history.tolerance == @background.tolerance
  claim @count == @history.deliveries.size
  claim every delivery in @history.deliveries { delivery.record.size == @header.record_size() }
  claim @previous == if @count == 0 { none } else { @history.deliveries[@count - 1].stamp() }
  claim @background.levels.size == 3 * @header.height
  claim 1 <= @panel_width <= pixels.max_width
  claim @shortener.keeps_first() or not @layout.columns.is_empty()

  claim every method {
    @header == old @header
      and @learned == old @learned
      and (old @history.deliveries).is_prefix_of(@history.deliveries)
      and @history.threshold == old @history.threshold
      and @history.tolerance == old @history.tolerance
  }

// All the columns that have been added and not removed.
spec fn Strip.kept(self) -> [Column] { @layout.columns + @shortener.held() }

// Where the next record is in the capture.
pub fn Strip.offset(self) -> Size { @header.offset_of(@count) }

// Whether record `n` was taken after the one before it, which is `previous` for the first.
spec fn is_next(previous: Stamp?, records: [u8], size: Int, n: Int) -> Bool {
  require 0 < size, 0 <= n < records.size / size

  before = if n == 0 { previous } else { stamp_in(record_at(records, size, n - 1)) }
  if before is some(earlier) {
    is_before(earlier, stamp_in(record_at(records, size, n)))
  } else {
    true
  }
}

// The first `count` records are whole and in order, and the next isn't.
spec fn is_good_count(count: Int, previous: Stamp?, records: [u8], size: Int) -> Bool {
  require 0 < size

  0 <= count <= records.size / size
    and (every n in 0..count { is_next(previous, records, size, n) })
    and (count == records.size / size or not is_next(previous, records, size, count))
}

// How many whole records `opening` has before any damage.
fn good_count(header: Header, opening: [u8]) -> Size {
  claim is_good_count(result, none, opening, header.record_size())

  size = header.record_size()
  for n in 1..opening.size / size {
    earlier = Stamp.decode(opening[(n - 1) * size..(n - 1) * size + size])
    later = Stamp.decode(opening[n * size..n * size + size])
    _ = capture.dropped_between(earlier, later, header.offset_of(n)) catch Damage(_) { return n }
  }

  opening.size / size
}

// Whether `Strip.new` could learn more from a longer `opening`.
pub fn needs_more(header: Header, opening: [u8]) -> Bool {
  count = opening.size / header.record_size()
  count < activity.learning_columns and good_count(header, opening) == count
}

// `opening` is what follows the header. It's only looked at, and still has to be passed to `add`.
pub fn Strip.new(header: Header, settings: Settings, opening: [u8]) -> Strip {
  claim succeeds == (opening.size >= header.record_size())
  claim if succeeds {
    result.header == header
      and result.history.deliveries.is_empty()
      and result.history.threshold == settings.threshold
      and result.history.tolerance == settings.tolerance
  }

  // The empty track is learned from the first 31 good columns, or from all if there are fewer.
  spec size = header.record_size()
  claim if succeeds {
    are_medians(
      result.learned,
      range_list(0, min(good_count(header, opening), 31))
        .map(n => record_at(opening, size, n)[stamp_size..]),
    )
  }

  if opening.is_empty() { fail Damage.no_columns }
  record_size = header.record_size()
  var learned_from = List<[u8]>()
  for n in 0..min(good_count(header, opening), activity.learning_columns) {
    learned_from.push(opening[n * record_size + stamp_size..n * record_size + record_size])
  }

  if learned_from.is_empty() { fail Damage.cut_short(capture.header_size) }
  background = Background.learn(learned_from, settings.tolerance)
  Strip {
    header,
    history: proof_only(
      History { tolerance: settings.tolerance, threshold: settings.threshold, deliveries: [] }
    ),
    learned: proof_only(background.levels),
    panel_width: panel.width_for(header),
    background,
    shortener: Shortener.new(settings.threshold, settings.margin),
    spotter: Spotter.new(
      settings.lanes,
      i128(header.gun) + i128(settings.after.micros()) * 1000,
      settings.scope.most_arrivals,
    ),
  }
}

// Takes the next whole records, and their envelope. It stops at the first that's damaged.
pub fn Strip.add(edit self, records: [u8], envelope: Envelope) {
  require @damage is none
  require envelope.record_size() == @header.record_size()
  require records.size % @header.record_size() == 0
  proved require envelope.encloses(records)

  // The history gains the records before the first whose counter or timestamp doesn't rise, and
  // nothing else.
  claim is_good_count(@count - old @count, old @previous, records, @header.record_size())
  claim @history.deliveries.flat_map(delivery => delivery.record)
    == (old @history.deliveries).flat_map(delivery => delivery.record)
      + records[..(@count - old @count) * @header.record_size()]
  claim (@damage is none) == (@count - old @count == records.size / @header.record_size())

  size = @header.record_size()
  @background.narrow_to(envelope)
  for n in 0..records.size / size {
    // If a record moves the background, the suspects are found again.
    invariant @background.is_narrowed_to(envelope)
    invariant @count == old @count + n and @damage is none
    invariant every done in 0..n { is_next(old @previous, records, size, done) }
    invariant @previous
      == if n == 0 { old @previous } else { stamp_in(record_at(records, size, n - 1)) }
    invariant @history.deliveries.flat_map(delivery => delivery.record)
      == (old @history.deliveries).flat_map(delivery => delivery.record) + records[..n * size]

    prove envelope.holds(record_at(records, size, n)[stamp_size..])
    @add_record(records[n * size..n * size + size], envelope) catch damage {
      @damage = damage
      return
    }
  }
}

fn Strip.add_record(edit self, record: [u8], envelope: Envelope) {
  proved require record.size == @header.record_size()
  proved require envelope.holds(record[stamp_size..]) and @background.is_narrowed_to(envelope)
  claim @background.is_narrowed_to(envelope)
  claim fails == (old @previous is some(earlier) and not is_before(earlier, stamp_in(record)))
  spec delivery = Delivery { record, track: (old @background).levels }
  claim if succeeds { @history.deliveries == old @history.deliveries + [delivery] }
  claim if fails { identical(self, old self) }

  stamp = Stamp.decode(record)
  dropped_before = if @previous is some(previous) {
    capture.dropped_between(previous, stamp, @offset())
  } else {
    0
  }

  activity = @background.compare(record[stamp_size..])
  changed = if @spotter.needs_rows(activity) { copy @background.changed } else { [] }
  if activity < @shortener.threshold {
    @empty_count += 1
    if @empty_count % follow_interval == 0 { @background.follow(record[stamp_size..], envelope) }
  }

  column = Column { stamp, dropped_before, number: @count, changed, activity }
  proof history.adding_keeps_shortened(
    @history,
    @layout.columns + @shortener.held(),
    delivery,
    column,
  )
  proof history.adding_keeps_followed(@history, @learned, delivery, @background.levels)
  @history = proof_only(@history.then(delivery))
  if @shortener.add(column) is some(removed) {
    proof history.removing_keeps_shortened(
      @history,
      @layout.columns + @shortener.decided(),
      removed,
      @shortener.undecided(),
    )
    @spotter.note_removed(removed)
  }

  @previous = stamp
  @count += 1
}

// Plans panels for the columns that are sure to be kept by now. A plan's columns were either all
// added since the last call, or all before it and in a row.
pub fn Strip.plan(edit self) -> List<Plan> {
  // Each column that leaves the shortener enters the layout, once and in order.
  claim @layout.slots.starts_with((old @layout).slots)
  claim @layout.columns == old @layout.columns + (old @shortener).decided()
  claim @shortener.held() == (old @shortener).undecided() and identical(@history, old @history)

  // Each new x is planned once, from the record whose stamp is listed there.
  claim panel.tile(result, (old @layout).slots.size, @layout.slots.size)
  claim every plan in result { plan.shows(@layout.slots, @header, @history) }

  var plans = List<Plan>(), was_earlier = false
  proof history.kept_columns_follow(@history, @kept())
  kept = @shortener.take_kept()
  for at, column in kept {
    invariant @layout.columns == old @layout.columns + kept[..at]
    invariant panel.tile(plans, (old @layout).slots.size, @layout.slots.size)
    invariant every plan in plans { plan.shows(@layout.slots, @header, @history) }

    first = @layout.slots.size
    @layout.add(column)
    @spotter.see(column)
    is_earlier = column.number < @planned_at
    for x in first..@layout.slots.size {
      invariant panel.tile(plans, (old @layout).slots.size, x)
      invariant every plan in plans { plan.shows(@layout.slots, @header, @history) }

      source = Source.of(@layout.slots[x], @header.offset_of(column.number))
      prove @history.describes(column)
      prove source.is_for(@layout.slots[x], @header, @history)
      if is_earlier == was_earlier
          and edit plans.last() is some(plan)
          and plan.sources.size < @panel_width {
        plan.sources.push(source)
      } else {
        plans.push(Plan { first: x, sources: [source] })
      }

      was_earlier = is_earlier
    }
  }

  @planned_at = @count
  plans
}

// No later plan has a column from before this offset.
pub fn Strip.needed_from(self) -> Size {
  @header.offset_of(@shortener.first_held()?.number else @count)
}

// The layout of a capture's good columns, and what arrives in each lane.
pub type Finished {
  pub readonly header: Header,
  pub readonly layout: Layout,
  pub readonly arrivals: List<List<Arrival>>,
  pub readonly ending: Ending,
  pub readonly history: ProofOnly<History>,
}
  // The layout runs from the first column to the last, and has all that may not be removed.
  claim @history.shortens_to(@layout.columns)

// Call this once the capture has ended, or is damaged. `size` is how far it's known to go. It also
// returns the plans for all the rest.
pub fn Strip.finish(take self, size: Size) -> (Finished, List<Plan>) {
  // A capture is only without damage if all of it was added. It stops at the last record that was.
  claim (result.0.ending.damage is none) == (old @damage is none and size <= (old self).offset())
  claim (old @history).deliveries.last() is some(last)
    and result.0.ending.elapsed == last.stamp().time - (old @header).gun

  claim result.0.header == (old self).header and identical(result.0.history, (old self).history)
  claim panel.tile(result.1, (old self).layout.slots.size, result.0.layout.slots.size)
  claim every plan in result.1 {
    plan.shows(result.0.layout.slots, result.0.header, result.0.history)
  }

  if @damage is none and @offset() < size { @damage = :cut_short(@offset()) }
  latest = @previous else panic("the first record was whole")
  ending = Ending { elapsed: @header.elapsed_at(latest), damage: @damage }

  @shortener.end_stretch()
  plans = @plan()
  Strip { header, layout, spotter, history: past, .. } = take self
  (Finished { header, layout, arrivals: spotter.finish(), ending, history: past }, plans)
}

pub fn Finished.into_layout(take self) -> Layout { take @layout }
