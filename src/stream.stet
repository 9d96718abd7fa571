// Reads a capture from a pipe. A pipe holds very little, and its writer stops when it's full. So
// one core only reads and measures, and hands the columns that are kept to others.
import cores
import io
import system
import tasks
import ./activity { Envelope }
import ./capture { Header }
import ./handover { Handover, Tray }
import ./panel { CaptureChanged, Packer, Plan }
import ./pixels { Color }
import ./shelf { Shelf, Stock }
import ./strip { Finished, Strip }

// One alone can't quite keep up with a pipe.
pub const packer_count = 2

// How many jobs may be waiting or under way.
const most_jobs = packer_count + 1

// `bytes[..size]` is the part of the capture that begins at `at`.
data Window { bytes: List<u8>, at: Size, size: Size }

data Job { window: Window, plans: List<Plan> }

// The jobs for the packers. A job's buffer comes back as a spare once it's done.
port type Desk {
  jobs: Deque<Job> = Deque(),
  is_closed: Bool = false,  // no more jobs will come
  spares: List<List<u8>>,
}

locked port Work = Desk

const job_added = tasks.Notify.new()
const spare_added = tasks.Notify.new()

pub fn Desk.close(edit self) {
  @is_closed = true
  job_added.wake_all()
}

pub fn Desk.add_job(edit self, take job: Job) {
  @jobs.push_back(job)
  job_added.wake_one()
}

pub fn Desk.is_idle(self) -> Bool { @jobs.is_empty() and not @is_closed }

pub fn Desk.is_done(self) -> Bool { @jobs.is_empty() and @is_closed }

pub fn Desk.take_job(edit self) -> Job? { @jobs.pop_front() }

pub fn Desk.add_spare(edit self, take bytes: List<u8>) {
  @spares.push(bytes)
  spare_added.wake_all()
}

pub fn Desk.take_spare(edit self) -> List<u8>? { @spares.pop() }

// Reads standard input if there's no `file`. `opening` is what has been read after the header. A
// cancel ends the capture, and what was read by then is still finished.
pub fn read(
  file: read io.File?,
  opening: [u8],
  take strip: Strip,
  shown: Color?,
  edit shelf: Shelf,
) -> Finished {
  header = strip.header
  with Handover = Tray.new(strip), Work = Desk { spares: List.filled(most_jobs, List<u8>()) } {
    cores.each(1 + packer_count, core => {
      if core == 0 {
        read_all(file, opening) catch e {
          Work.close()
          fail e
        }
      } else {
        tasks.uncanceled(forever, () => pack_all(header, shown, shelf, core - 1))
      }
    })

    handover.collect(edit shelf) else fail error(file, :canceled)
  }
}

fn error(file: read io.File?, reason: system.FsError) -> io.Error {
  if file is some(opened) {
    opened.error(reason)
  } else {
    io.Error { path: "standard input", reason }
  }
}

// Reads what has arrived, and returns false if the capture has ended.
fn Window.read_more(edit self, file: read io.File?) -> Bool {
  edit room = @bytes[@size..]
  count = if file is some(opened) {
    match Disk.read_at_yielding(opened.handle, @at + @size, edit room) {
      :ok(count) => count
      :canceled => 0
      :failed(reason) => fail error(file, reason)
      else => fail error(file, :busy)
    }
  } else {
    match Stdin.read_into(edit room) {
      :ok(count) => count
      :closed | :canceled => 0
      :failed(reason) => fail error(file, reason)
      else => fail error(file, :busy)
    }
  }

  @size += count
  count > 0
}

// Fills the window, and returns false if the capture ends first. Each record is added as soon as
// it's whole, so that damage ends the capture at once.
fn Window.fill(edit self, file: read io.File?, edit strip: Strip, edit envelope: Envelope) -> Bool {
  record_size = strip.header.record_size()
  loop {
    fresh = @bytes[strip.offset() - @at..@size]
    if fresh.size >= record_size {
      records = fresh[..fresh.size.round_down(record_size)]
      envelope.enclose(records, record_size)
      strip.add(records, envelope)
    }

    if strip.damage is not none { return false }
    if @size == @bytes.size { return true }
    if not @read_more(file) { return false }
  }
}

// The window keeps the columns that may yet be shown. It has room for at least as many again, so
// that a large margin isn't moved too often. `at` is how long the capture is so far.
fn window_size(held: Size, header: Header, at: Size) -> Size {
  held + max(held, panel.batch_size(header, at))
}

fn wait_for_spare() -> List<u8> {
  found = tasks.uncanceled(forever, () => spare_added.wait_for_item(() => Work.take_spare()))
  :ok(spare) = take found else panic("nothing else ends the wait")
  spare
}

fn read_all(file: read io.File?, opening: [u8]) {
  var strip = Handover.take_strip() else panic("only the reader takes it")
  var window = Window { bytes: opening, at: strip.offset(), size: opening.size }
  var envelope = Envelope.new()
  window.bytes.grow_to(opening.size.round_up(panel.bytes_to_fill(strip.header)), 0)
  while window.fill(file, edit strip, edit envelope) {
    plans = strip.plan()
    at = strip.needed_from()
    (from, held) = (at - window.at, window.at + window.size - at)
    if plans.is_empty() {
      if from > 0 { window.bytes.copy_items(from, 0, held) }
      (window.at, window.size) = (at, held)
    } else {
      var next = Window { bytes: wait_for_spare(), at, size: held }
      next.bytes.grow_to(held, 0)
      next.bytes[..held].copy_from(window.bytes[from..])
      Work.add_job(Job { window: replace(edit window, next), plans })
    }

    size = window_size(held, strip.header, at)
    window.bytes.grow_to(size, 0)
    window.bytes.truncate(size)
  }

  (finished, plans) = strip.finish(window.at + window.size)
  Work.add_job(Job { window, plans })
  Handover.put_finished(finished)
  Work.close()
}

fn pack_all(header: Header, shown: Color?, shelf: Shelf, core: Size) {
  var packer = Packer.new(header, shown), stock = Stock.new(core)
  while job_added.wait_until(forever, () => not Work.is_idle()) and not Work.is_done() {
    Job { window, plans } = take Work.take_job() else continue
    for plan in plans {
      stock.store(shelf, edit packer, plan, window.bytes, window.at) catch CaptureChanged(_) {
        panic("a window doesn't change")
      }
    }

    Work.add_spare(take window.bytes)
  }

  Handover.put_stock(stock)
}
