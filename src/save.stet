// Saves a picture. The disk is the slow part, so a few cores paint while another keeps it busy.
import cores
import io
import tasks
import ./adler { Adler }
import ./draft { Draft }
import ./picture { Painter, Part, Picture }
import ./png
import ./shelf { Shelf }
import ./sparing

// Writes to one file take turns, so more painters than this would only take more memory.
const most_painters = 3

const part_written = tasks.Notify.new()

// Deals out the parts in order, and keeps the checksum of each that has been written.
port type Dealer { checksums: List<Adler>, dealt: Size = 0, written: Size = 0 }

locked port Parts = Dealer

pub fn Dealer.deal(edit self) -> Size? {
  if @dealt == @checksums.size { return none }
  @dealt += 1
  @dealt - 1
}

// Returns true if it was the last.
pub fn Dealer.note_written(edit self, part: Size, checksum: Adler) -> Bool {
  @checksums[part] = checksum
  @written += 1
  part_written.wake_all()
  @written == @checksums.size
}

pub fn Dealer.written_count(self) -> Size { @written }

pub fn Dealer.checksum(self) -> Adler {
  var all = Adler.new()
  for checksum in @checksums { all = all.then(checksum) }
  all
}

data Rehearsed {}

// Fails as a save to `path` would, if one can't even begin. It leaves `path` as it is.
pub fn rehearse(path: Path) {
  sparing.refuse_if_capture(path)
  io.save_with(path, _ => fail Rehearsed {}) catch Rehearsed(_) {}
}

// After a failure or a power cut, `path` has its old contents or the whole picture. A cancel
// doesn't stop it.
pub fn picture(path: Path, made: Picture, take head: List<u8>, take shelf: Shelf) {
  tasks.uncanceled(forever, () => {
    // sparing.stet says why each save looks again, as late as it can.
    sparing.refuse_if_capture(path)
    if Draft.create(path) is some(hidden) {
      hidden.publish_after(
        path,
        file => fill(file, made, edit head, edit shelf),
        () => sparing.refuse_if_capture(path),
      )
    } else {
      shelf.move_to_memory()
      io.save_with(path, add => {
        add(head)
        made.write_rest(shelf, add)
        sparing.refuse_if_capture(path)
      })
    }
  })
}

// Reserving the room also makes the writes quicker.
fn has_room(file: io.File, size: Size) -> Bool {
  match Disk.reserve(file.handle, 0, size) {
    :done => true
    :failed(:unsupported) => Disk.free_space(file.handle) is :ok(free) and free >= size
    :failed(_) => false
  }
}

fn fill(file: io.File, made: Picture, edit head: List<u8>, edit shelf: Shelf) {
  parts = made.parts()
  rows_at = head.size
  tail_at = rows_at + parts.sum(part => part.count) * made.row_size()
  if not has_room(file, tail_at + png.tail_size) { shelf.move_to_memory() }
  file.write_at(0, replace(edit head, []))  // The painters can use its memory.
  with Parts = Dealer { checksums: List.filled(parts.size, Adler.new()) } {
    cores.each(1 + min(cores.count(), most_painters), core => {
      if core == 0 {
        keep_syncing(file, parts.size)
      } else {
        paint(file, rows_at, made, shelf, parts)
      }
    })

    if Parts.written_count() < parts.size { fail file.error(:canceled) }
    file.write_at(tail_at, png.tail(Parts.checksum()))
  }
}

fn paint(file: io.File, rows_at: Size, made: Picture, shelf: Shelf, parts: [Part]) {
  var painter = Painter.new()
  while not tasks.is_canceled() and Parts.deal() is some(at) {
    checksum = painter.paint(made, shelf, parts[at])
    file.write_at(rows_at + parts[at].top * made.row_size(), painter.bytes())
    if Parts.note_written(at, checksum) { shelf.close_spools() }
  }
}

// Left alone, the system would start to write only at the last sync.
fn keep_syncing(file: io.File, part_count: Size) {
  var synced = 0
  while part_written.wait_until(forever, () => Parts.written_count() > synced) {
    synced = Parts.written_count()
    if synced == part_count { return }
    file.sync()
  }
}
