// Reads a capture from a file, a batch on each core.
import cores
import io
import tasks
import ./activity { Envelope }
import ./capture { Header }
import ./disk
import ./handover { Handover, Tray }
import ./panel { CaptureChanged, Packer, Plan }
import ./pixels { Color }
import ./shelf { Shelf, Stock }
import ./strip { Finished, Strip }

// The strip has to see the batches in order, since the background depends on all that came before.
// So it's passed from core to core, and they do the rest of their work at the same time.
// `turn` is the batch whose core may take it.
port type Baton { batch_count: Size, dealt: Size = 0, turn: Size = 0 }

locked port Relay = Baton

const baton_passed = tasks.Notify.new()

// A turn takes microseconds, which is less than it takes to wake a core that has gone to sleep.
const tries_before_sleep = 10_000

pub fn Baton.deal(edit self) -> Size? {
  if @dealt == @batch_count { return none }
  @dealt += 1
  @dealt - 1
}

pub fn Baton.turn_now(self) -> Size { @turn }

pub fn Baton.pass(edit self) {
  @turn += 1
  baton_passed.wake_all()
}

// After damage, the later batches get no turn.
pub fn Baton.end(edit self) {
  (@dealt, @turn) = (@batch_count, @batch_count)
  baton_passed.wake_all()
}

// Returns none if another core has failed, or has met damage.
fn wait_for_turn(batch: Size) -> Strip? {
  for _ in 0..tries_before_sleep {
    if Relay.turn_now() >= batch { return Handover.take_strip() }
  }

  if baton_passed.wait_until(forever, () => Relay.turn_now() >= batch) {
    Handover.take_strip()
  } else {
    none
  }
}

fn end_turn(take strip: Strip, is_last: Bool, file_size: Size) -> List<Plan> {
  if is_last or strip.damage is not none {
    (finished, rest) = strip.finish(file_size)
    Handover.put_finished(finished)
    Relay.end()
    return rest
  }

  plans = strip.plan()
  Handover.put_strip(strip)  // This comes first, or the next core could find no strip.
  Relay.pass()
  plans
}

// More would only wait for their turns.
const most_cores = 8

pub fn cores_for(header: Header, size: Size) -> Size {
  (size / panel.batch_size(header, size)).clamp(1, min(cores.count(), most_cores))
}

// Where the last whole record ends.
fn records_end(header: Header, file_size: Size) -> Size {
  capture.header_size + (file_size - capture.header_size).round_down(header.record_size())
}

// Reads the first `size` bytes of a file, or up to any damage, on `core_count` cores.
pub fn read(
  file: io.File,
  size: Size,
  core_count: Size,
  take strip: Strip,
  shown: Color?,
  edit shelf: Shelf,
) -> Finished {
  header = strip.header
  end = records_end(header, size)
  batch_count = (end - capture.header_size).ceil_div(panel.batch_size(header, end))
  with Handover = Tray.new(strip), Relay = Baton { batch_count } {
    cores.each(core_count, core => take_batches(file, size, header, shown, shelf, core))
    handover.collect(edit shelf) else fail file.error(:canceled)
  }
}

fn take_batches(
  file: io.File,
  file_size: Size,
  header: Header,
  shown: Color?,
  shelf: Shelf,
  core: Size,
) {
  end = records_end(header, file_size)
  var buffer = List.filled(panel.batch_size(header, end), u8(0)), envelope = Envelope.new()
  var packer = Packer.new(header, shown), stock = Stock.new(core)
  while Relay.deal() is some(batch) {
    var at = capture.header_size + batch * buffer.size
    size = min(buffer.size, end - at)
    disk.read_exactly(file, at, edit buffer[..size])
    envelope.enclose(buffer[..size], header.record_size())

    var strip = wait_for_turn(batch) else break
    strip.add(buffer[..size], envelope)
    plans = end_turn(strip, at + size == end, file_size)

    // The margin before a runner may be in earlier batches. It's read again, once this one is done.
    for plan in reverse plans {
      if plan.span(header) is some((from, to)) and from < at {
        at = from
        disk.read_exactly(file, at, edit buffer[..to - from])
      }

      stock.store(shelf, edit packer, plan, buffer, at) catch CaptureChanged(_) {
        fail file.error(:changed)
      }
    }
  }

  Handover.put_stock(stock)
}
