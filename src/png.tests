import ./helpers

test "rows read back, however many blocks they take" {
  width = each(1, 40, 65_534, 65_535, 131_069, 131_070)
  rows = List.filled_by(2, y => List.filled_by(width, x => u8.wrap(x * 7 + y)))
  var encoded = Rows.new()
  encoded.start(1, 3 * width)
  encoded.put(0, 0, List.filled(3 * width, u8(0xee)))  // None of this may be left over.
  encoded.start(2, width)
  for y, row in reverse rows {
    encoded.put(y, width / 3, row[width / 3..])
    encoded.put(y, 0, row[..width / 3])
  }

  checksum = encoded.seal()
  file = concat([head(width, 2, :gray, "note"), encoded.bytes(), tail(checksum)])
  expect helpers.decode_png(file) == helpers.Image { width, pixel_size: 1, rows }
}

test "the note reads back" (note: List<u8>) {
  file = head(5, 2, :rgb, note)
  expect read_note(file) == Noted { width: 5, note }
}

test "a damaged or shortened note isn't read" {
  var file = head(5, 2, :rgb, "note")
  at = each(12..lead_size + 8)
  expect read_note(file[..at]) is none
  file[at] ^= 1
  expect read_note(file) is none
}
