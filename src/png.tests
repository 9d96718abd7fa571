import ./helpers

test "rows read back, however many blocks they take" {
  width = each(1, 40, 65_534, 65_535, 131_069, 131_070)
  rows = List.filled_by(2, y => List.filled_by(width, x => u8.wrap(x * 7 + y)))
  var encoded = Rows.new()
  encoded.add("this is cleared")
  encoded.clear()
  for row in rows { encoded.add(row) }
  file = concat([head(width, 2, :gray, "note"), encoded.bytes, tail(encoded.checksum)])
  expect helpers.decode_png(file) == helpers.Image { width, pixel_size: 1, rows }
}

test "the note reads back" (note: List<u8>) {
  file = head(5, 2, :rgb, note)
  expect read_note(file) == Noted { width: 5, note }
}

test "a damaged or shortened note isn't read" {
  var file = head(5, 2, :rgb, "note")
  at = each(12..lead_size + 8)
  expect read_note(file[..at]) is none
  file[at] ^= 1
  expect read_note(file) is none
}
