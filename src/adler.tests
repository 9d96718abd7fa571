fn plain(bytes: [u8]) -> u32 {
  var low = 1, high = 0
  for byte in bytes {
    low = (low + byte) % 65_521
    high = (high + low) % 65_521
  }

  u32(high * 65_536 + low)
}

expect Adler.of("Wikipedia").value() == 0x11e6_0398

test "parts join to the plain checksum" (parts: List<List<u8>>) {
  var joined = Adler.new()
  for part in parts { joined = joined.then(Adler.of(part)) }
  expect joined.value() == plain(parts.flat_map(part => copy part))
}

test "every length around a vector" {
  bytes = List.filled_by(each(0..100), at => u8.wrap(at * 89))
  expect Adler.of(bytes).value() == plain(bytes)
}

test "the largest sums don't overflow" {
  white = List.filled(max_bytes, u8(255))
  expect Adler.of(white).then(Adler.of(white)).value() == plain(white + white)
}
