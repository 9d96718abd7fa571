// Writes a PNG without compression, which any viewer opens and which costs little more than a copy.
// A file is a head, any number of Rows and a tail.
//
// The head carries a *note* for this program. By the PNG standard, the capital at the end of its
// chunk's name tells an editor to drop it if the pixels are changed, as by a crop.
part proofs/png

import crc
import ./adler { Adler }

const signature: [u8; 8] = [0x89, 'P', 'N', 'G', '\r', '\n', 0x1a, '\n']
const note_chunk = "fnTM"

// The standard's limit on a width and on a chunk's size.
pub const max_size = (1 << 31) - 1

// The bytes up to the start of the note: the signature, IHDR, and the note's size and name.
pub const lead_size = 41

pub table Pixel | size: Size | code: u8 {
  gray          | 1          | 0
  rgb           | 3          | 2
}

// Starts a chunk, and returns the position to pass to `end_chunk`.
fn begin_chunk(edit out: List<u8>, name: Str, size: Size) -> Size {
  require size <= max_size

  out.put_be32(u32(size))
  start = out.size
  out.extend(name)
  start
}

fn end_chunk(edit out: List<u8>, start: Size) { out.put_be32(crc.crc32(0, out[start..])) }

fn add_chunk(edit out: List<u8>, name: Str, contents: [u8]) {
  start = begin_chunk(edit out, name, contents.size)
  out.extend(contents)
  end_chunk(edit out, start)
}

pub fn head(width: Size, height: Size, pixel: Pixel, note: [u8]) -> List<u8> {
  require 1 <= width <= max_size, 1 <= height <= max_size, note.size <= max_size
  claim read_note(result) is some(noted) and noted.width == width and noted.note == note

  var out = copy signature[..]
  shape = concat([u32(width).be_bytes(), u32(height).be_bytes(), [8, pixel.code, 0, 0, 0]])
  add_chunk(edit out, "IHDR", shape)
  add_chunk(edit out, note_chunk, note)
  add_chunk(edit out, "IDAT", [0x78, 0x01])  // This is the zlib header.
  out
}

pub const tail_size = tail(Adler.new()).size

// `checksum` covers all of the picture's rows.
pub fn tail(checksum: Adler) -> List<u8> {
  var out = List<u8>()
  add_chunk(edit out, "IDAT", concat([block_header(0, is_last: true), checksum.value().be_bytes()]))
  add_chunk(edit out, "IEND", [])
  out
}

// The header of a DEFLATE block that stores its bytes as they are.
fn block_header(size: u16, is_last: Bool = false) -> [u8; 5] {
  (plain, inverted) = (size.le_bytes(), (~size).le_bytes())
  [u8(is_last), plain[0], plain[1], inverted[0], inverted[1]]
}

// A row is the number of its filter, and then its levels. It's cut into blocks of this many bytes,
// each in a chunk of its own.
const block_size = adler.max_bytes
const before_block = 13  // the chunk's size and name, and the block's header
const around_block = before_block + 4

// How many bytes of the file a row takes.
pub fn row_size(level_count: Size) -> Size {
  1 + level_count + around_block * (1 + level_count).ceil_div(block_size)
}

// Some consecutive rows, as they go in the file. Call `start`, `put` every level in any order, and
// then `seal`. The memory is kept for the next rows.
pub type Rows {
  buffer: List<u8> = [],
  pub readonly count: Size = 0,
  pub readonly level_count: Size = 0,
  row_size: Size = row_size(0),
}
  // A row ends with its last level and a CRC.
  claim @row_size == place_of(@level_count - 1) + 1 + 4
  claim @count * @row_size <= @buffer.size

// What a reader of the file finds in row `y`, after its filter's number and `at` other levels.
pub spec fn Rows.level(self, y: Int, at: Int) -> u8? {
  opaque

  @bytes().get(y * @row_size + place_of(at))
}

spec fn place_of(at: Int) -> Int { 1 + at + before_block + (1 + at) / block_size * around_block }

pub spec fn Rows.has_shape_of(self, other: Rows) -> Bool {
  @count == other.count and @level_count == other.level_count
}

pub fn Rows.new() -> Rows { Rows {} }

pub fn Rows.start(edit self, count: Size, level_count: Size) {
  claim @count == count and @level_count == level_count

  (@count, @level_count, @row_size) = (count, level_count, row_size(level_count))
  if @buffer.size < count * @row_size { @buffer = List.filled(count * @row_size, u8(0)) }
}

pub inline fn Rows.put(edit self, y: Size, first: Size, levels: [u8]) {
  require y < @count, first + levels.size <= @level_count
  claim @has_shape_of(old self)
  claim every row in 0..@count {
    every at in 0..@level_count {
      @level(row, at)
        == if row == y and first <= at < first + levels.size {
          levels[at - first]
        } else {
          (old self).level(row, at)
        }
    }
  }

  put_in_row(edit @buffer[y * @row_size..][..@row_size], first, levels)
  proof rows_are_apart(@row_size, y)
}

inline fn put_in_row(edit row: [u8], first: Size, levels: [u8]) {
  claim every at in 0..row.size {
    row.get(place_of(at))
      == if first <= at < first + levels.size {
        levels[at - first]
      } else {
        (old row).get(place_of(at))
      }
  }

  var at: Size = 1 + first, rest = levels
  while not rest.is_empty() {
    invariant 1 + first <= at <= 1 + first + levels.size and rest == levels[at - 1 - first..]
    invariant every k in 0..row.size {
      row.get(place_of(k))
        == if first <= k < at - 1 { levels[k - first] } else { (old row).get(place_of(k)) }
    }

    size = min(rest.size, block_size - at % block_size)
    to = at / block_size * around_block + before_block + at
    row[to..to + size].copy_from(rest[..size])
    (at, rest) = (at + size, rest[size..])
  }
}

// Fills in all that's around the levels, and returns the rows' checksum.
pub fn Rows.seal(edit self) -> Adler {
  claim @has_shape_of(old self)
  claim every y in 0..@count {
    every at in 0..@level_count { @level(y, at) == (old self).level(y, at) }
  }

  prove every at in 0..@level_count { is_level(place_of(at), @row_size) }
  var checksum = Adler.new()
  for y in 0..@count {
    checksum = checksum.then(seal_row(edit @buffer[y * @row_size..][..@row_size]))
  }

  checksum
}

fn seal_row(edit row: [u8]) -> Adler {
  claim every at in 0..row.size {
    if is_level(at, row.size) { row[at] == (old row)[at] }
  }

  var checksum = Adler.new()
  row[before_block] = 0  // No filter.
  for at in 0..row.size by block_size + around_block {
    invariant at % (block_size + around_block) == 0

    checksum =
      checksum.then(seal_chunk(edit row[at..min(at + block_size + around_block, row.size)]))
  }

  checksum
}

fn seal_chunk(edit chunk: [u8]) -> Adler {
  claim every at in before_block..chunk.size - 4 { chunk[at] == (old chunk)[at] }

  end = chunk.size - 4
  chunk.store_be32(0, u32(end - 8))
  chunk[4..8].copy_from("IDAT")
  chunk[8..before_block].copy_from(block_header(u16(end - before_block)))
  chunk.store_be32(end, crc.crc32(0, chunk[4..end]))
  Adler.of(chunk[before_block..end])
}

pub fn Rows.bytes(self) -> [u8] { @buffer[..@count * @row_size] }

// Returns how long a file's head is as far as the end of its note, or none if it has no note.
pub fn note_end(lead: [u8]) -> Size? {
  if lead.size < lead_size or not lead.starts_with(signature) { return none }
  if lead[37..lead_size] != note_chunk.bytes { return none }
  lead_size + Int(lead.load_be32(33)) + 4
}

pub data Noted { width: Int, note: [u8] }

// Reads the start of a file. Returns none if it has no note, or if it's damaged.
pub fn read_note(file: [u8]) -> Noted? {
  end = try note_end(file)
  if file.size < end or not is_intact(file[12..33]) or not is_intact(file[37..end]) { return none }
  Noted { width: file.load_be32(16), note: file[lead_size..end - 4] }
}

// Takes a chunk's name, contents and CRC.
fn is_intact(chunk: [u8]) -> Bool {
  crc.crc32(0, chunk[..chunk.size - 4]) == chunk.load_be32(chunk.size - 4)
}
