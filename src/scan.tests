import system { FakeDisk }
import ./plain
import ./strip { Settings }

with Fs, Disk, FileInfo, FileControl = FakeDisk.new()

test "a file is read up to the size that it had at the start, and mustn't shrink" {
  (core_count, change) = (each(1, 3), each(-300 * 19, -1, 0, 19))
  whole = plain.quiet_race(601, [500], 1).capture()
  size = whole.size - 19
  Fs.files["in"] = copy whole[..size + change]

  settings = Settings { tolerance: 32, threshold: 1, margin: 1, lanes: [], after: 0s }
  begun = Strip.new(Header.decode(whole), settings, whole[capture.header_size..])
  var panels = Shelf.beside("p", core_count)
  if change < 0 {
    expect read(io.open("in"), size, core_count, begun, none, edit panels) fails io.Error { .. }
  } else {
    slots = read(io.open("in"), size, core_count, begun, none, edit panels).layout.slots
    expect slots.filter_map(slot => slot.stamp()?.counter) == [0, 499, 500, 501, 599]
  }
}
