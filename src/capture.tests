test "a header has the layout that README.md gives" {
  header = Header { gun: 0x0102, height: 0x0304 }
  expect header.encode() == concat(["FINISH01", [2, 1, 0, 0, 0, 0, 0, 0], [4, 3]])
}

test "headers and stamps read back" (header: Header, stamp: Stamp) {
  expect Header.decode(header.encode()) == header
  expect Stamp.decode(stamp.encode()) == stamp
}

test "a bad header is refused" {
  expect Header.decode("FINISH01") fails :not_a_capture
  expect Header.decode("FINISH02 and ten more") fails :not_a_capture
  expect Header.decode(concat(["FINISH01", [u8(0); 10]])) fails :no_height
}

test "a skip in the counter is a drop, and going back or standing still is damage" {
  earlier = Stamp { counter: 7, time: 100 }
  expect dropped_between(earlier, Stamp { counter: 8, time: 900 }, 5) == 0
  expect dropped_between(earlier, Stamp { counter: 11, time: 101 }, 5) == 3
  expect dropped_between(earlier, Stamp { counter: 7, time: 101 }, 5) fails :counter_not_rising(5)
  expect dropped_between(earlier, Stamp { counter: 8, time: 100 }, 5) fails :time_not_rising(5)
}
