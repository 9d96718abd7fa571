// Writes a PNG without compression, which any viewer opens and which costs little more than a copy.
// A file is a head, any number of Rows and a tail.
//
// The head carries a *note* for this program. By the PNG standard, the capital at the end of its
// chunk's name tells an editor to drop it if the pixels are changed, as by a crop.
import crc
import ./adler { Adler }

const signature: [u8; 8] = [0x89, 'P', 'N', 'G', '\r', '\n', 0x1a, '\n']
const note_chunk = "fnTM"

// The standard's limit on a width and on a chunk's size.
pub const max_size = (1 << 31) - 1

// The bytes up to the start of the note: the signature, IHDR, and the note's size and name.
pub const lead_size = 41

pub table Pixel | size: Size | code: u8 {
  gray          | 1          | 0
  rgb           | 3          | 2
}

// Starts a chunk, and returns the position to pass to `end_chunk`.
fn begin_chunk(edit out: List<u8>, name: Str, size: Size) -> Size {
  require size <= max_size

  out.put_be32(u32(size))
  start = out.size
  out.extend(name)
  start
}

fn end_chunk(edit out: List<u8>, start: Size) { out.put_be32(crc.crc32(0, out[start..])) }

fn add_chunk(edit out: List<u8>, name: Str, contents: [u8]) {
  start = begin_chunk(edit out, name, contents.size)
  out.extend(contents)
  end_chunk(edit out, start)
}

pub fn head(width: Size, height: Size, pixel: Pixel, note: [u8]) -> List<u8> {
  require 1 <= width <= max_size, 1 <= height <= max_size, note.size <= max_size

  var out = copy signature[..]
  shape = concat([u32(width).be_bytes(), u32(height).be_bytes(), [8, pixel.code, 0, 0, 0]])
  add_chunk(edit out, "IHDR", shape)
  add_chunk(edit out, note_chunk, note)
  add_chunk(edit out, "IDAT", [0x78, 0x01])  // This is the zlib header.
  out
}

// `checksum` covers all of the picture's rows.
pub fn tail(checksum: Adler) -> List<u8> {
  var out = List<u8>()
  add_chunk(edit out, "IDAT", concat([block_header(0, is_last: true), checksum.value().be_bytes()]))
  add_chunk(edit out, "IEND", [])
  out
}

// The header of a DEFLATE block that stores its bytes as they are.
fn block_header(size: u16, is_last: Bool = false) -> [u8; 5] {
  (plain, inverted) = (size.le_bytes(), (~size).le_bytes())
  [u8(is_last), plain[0], plain[1], inverted[0], inverted[1]]
}

// Some consecutive rows, as they go in the file.
pub type Rows { pub readonly bytes: List<u8> = [], pub readonly checksum: Adler = Adler.new() }

pub fn Rows.new() -> Rows { Rows {} }

// Keeps the memory for the next rows.
pub fn Rows.clear(edit self) {
  @bytes.clear()
  @checksum = Adler.new()
}

pub fn Rows.add(edit self, row: [u8]) {
  // A row begins with the number of its filter, and 0 is none.
  first_size = min(row.size, adler.max_bytes - 1)
  @add_block([0], row[..first_size])
  for piece in row[first_size..].chunks(adler.max_bytes) { @add_block([], piece) }
}

fn Rows.add_block(edit self, prefix: [u8], piece: [u8]) {
  size = prefix.size + piece.size
  header = block_header(u16(size))
  start = begin_chunk(edit @bytes, "IDAT", header.size + size)
  @bytes.extend(header)
  @bytes.extend(prefix)
  @bytes.extend(piece)
  @checksum = @checksum.then(Adler.of(@bytes[@bytes.size - size..]))
  end_chunk(edit @bytes, start)
}

// Returns how long a file's head is as far as the end of its note, or none if it has no note.
pub fn note_end(lead: [u8]) -> Size? {
  if lead.size < lead_size or not lead.starts_with(signature) { return none }
  if lead[37..lead_size] != note_chunk.bytes { return none }
  lead_size + Int(lead.load_be32(33)) + 4
}

pub data Noted { width: Int, note: [u8] }

// Reads the start of a file. Returns none if it has no note, or if it's damaged.
pub fn read_note(file: [u8]) -> Noted? {
  end = try note_end(file)
  if file.size < end or not is_intact(file[12..33]) or not is_intact(file[37..end]) { return none }
  Noted { width: file.load_be32(16), note: file[lead_size..end - 4] }
}

// Takes a chunk's name, contents and CRC.
fn is_intact(chunk: [u8]) -> Bool {
  crc.crc32(0, chunk[..chunk.size - 4]) == chunk.load_be32(chunk.size - 4)
}
