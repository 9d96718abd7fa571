test "no digit is lost, before the gun or at the end of the clock" {
  last = u64.max_value()
  early = Timetable { gun: last, slots: [:column(Stamp { counter: 0, time: 1 })] }
  expect early.listing_line(0) == "0,column,0,1,-18446744073.709551614,\n"
  late = Timetable { gun: 0, slots: [:column(Stamp { counter: 0, time: last })] }
  expect late.listing_line(0) == "0,column,0,18446744073709551615,18446744073.709551615,\n"
}

test "a timetable reads back from a picture" (gun: u64, first: Slot, rest: List<Slot>) {
  saved = Timetable { gun, slots: [first] + rest }
  expect Timetable.from_png(png.head(saved.slots.size, 1, :rgb, saved.encode())) == saved
}

test "an id is the note's checksum, and a damaged picture has none" {
  var file = png.head(1, 1, :rgb, "123456789")
  expect picture_id(file) == "pcbf43926"
  file[png.lead_size] ^= 1
  expect picture_id(file) is none
}
