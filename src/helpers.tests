// Helpers that several modules' tests share.
import crc

pub data Image { width: Int, pixel_size: Int, rows: List<List<u8>> }

pub fn Image.pixel(self, x: Int, y: Int) -> [u8] { @rows[y][x * @pixel_size..][..@pixel_size] }

// A plain reader of uncompressed PNGs, written from the standard. It checks all sizes and sums.
pub fn decode_png(file: [u8]) -> Image {
  expect file[..8] == [0x89, 0x50, 0x4e, 0x47, 0x0d, 0x0a, 0x1a, 0x0a]
  var at = 8, zlib = List<u8>()
  while at < file.size {
    size = Int(file.load_be32(at))
    expect file.load_be32(at + 8 + size) == crc.crc32(0, file[at + 4..at + 8 + size])
    if file[at + 4..].starts_with("IDAT") { zlib.extend(file[at + 8..at + 8 + size]) }
    at += size + 12
  }

  expect file[12..].starts_with("IHDR") and file[file.size - 8..].starts_with("IEND")
  (width, height) = (Int(file.load_be32(16)), Int(file.load_be32(20)))
  pixel_size = if file[25] == 2 { 3 } else { 1 }
  filtered = inflate_stored(zlib)
  expect filtered.size == height * (1 + width * pixel_size)
  var rows = List<List<u8>>()
  for row in filtered.chunks(1 + width * pixel_size) {
    expect row[0] == 0
    rows.push(copy row[1..])
  }

  Image { width, pixel_size, rows }
}

fn inflate_stored(zlib: [u8]) -> List<u8> {
  expect zlib.load_be16(0) % 31 == 0
  var out = List<u8>(), at = 2
  loop {
    (kind, size) = (zlib[at], zlib.load_le16(at + 1))
    expect kind <= 1 and zlib.load_le16(at + 3) == ~size
    out.extend(zlib[at + 5..][..size])
    at += 5 + Int(size)
    if kind == 1 { break }
  }

  var low = 1, high = 0
  for byte in out {
    low = (low + byte) % 65_521
    high = (high + low) % 65_521
  }

  expect zlib[at..] == u32(high * 65_536 + low).be_bytes()
  out
}

// Whether a cell with this text has several lines, and begins with a comma or a line break.
pub fn looks_dittoed(cell: Str) -> Bool {
  cell.has('\n') and cell.replace("\r\n", "\n").trim_chars(ascii_set(" \t"))[0] is ',' | '\n'
}
