// Opens a capture and reads it: by scan.stet if it's a file, and by stream.stet if it's a pipe.
import io
import ./capture { Header }
import ./pixels { Color }
import ./scan
import ./shelf { Shelf }
import ./stream
import ./strip { Finished, Settings, Strip }

// Opens standard input if there's no `path`, and returns none if that has to be read as a pipe.
pub fn open(path: Path?) -> io.File? {
  if path is some(named) { io.open(named) } else { io.open_stdin() }
}

// Returns false if the capture ends first, or is interrupted.
fn fill(edit reader: io.Reader, size: Size) -> Bool {
  (reader.fill(size) >= size) catch io.Error { reason: :canceled, .. } { false }
}

pub fn read_header(edit reader: io.Reader) -> Header {
  _ = fill(edit reader, capture.header_size)
  header = Header.decode(reader.buffered())
  reader.skip(capture.header_size)
  header
}

// Buffers the columns that the track is learned from, one at a time, since damage ends the wait.
fn read_opening(edit reader: io.Reader, header: Header) {
  while strip.needs_more(header, reader.buffered()) {
    size = (reader.buffered().size + 1).round_up(header.record_size())
    if not fill(edit reader, size) { return }
  }
}

// Reads all that follows the header. The panels wait beside `out`, where the picture will be saved.
pub fn read_columns(
  file: read io.File?,
  edit reader: io.Reader,
  header: Header,
  settings: Settings,
  shown: Color?,
  out: Path,
) -> (Finished, Shelf) {
  read_opening(edit reader, header)
  (begun, opening) = (Strip.new(header, settings, reader.buffered()), reader.buffered())

  // Some special files can be read at any offset, but don't know their size.
  if file is some(opened) and reader.size() is some(size) and size > opening.size {
    core_count = scan.cores_for(header, size)
    var panels = Shelf.beside(out, core_count)
    ended = scan.read(opened, size, core_count, begun, shown, edit panels)
    return (ended, panels)
  }

  var panels = Shelf.beside(out, stream.packer_count)
  ended = stream.read(file, opening, begun, shown, edit panels)
  (ended, panels)
}

// Whether the file is longer than it was when `reader` was made.
pub fn has_grown(file: read io.File?, reader: io.Reader) -> Bool {
  file is some(opened) and reader.size() is some(size) and opened.size() > size
}
