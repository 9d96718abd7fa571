import system { FakeDisk }
import ./capture { Header, Stamp }

with Fs, Disk, FileInfo, FileControl = FakeDisk.new()

// These columns have three bands, and a panel has two columns.
const header = Header { gun: 0, height: 48 }
const panel_size = 2 * 3 * band_size
const panel_count = 4

fn level(x: Int, at: Int) -> u8 { u8.wrap(31 * x + at) }

// Two cores store every other panel each, from the last to the first.
fn filled_shelf() -> Shelf {
  var shelf = Shelf.beside("p", 2), packer = Packer.new(header, none)
  var stocks = [Stock.new(0), Stock.new(1)]
  for n in reverse 0..panel_count {
    var records = List<u8>(), plan = Plan { first: 2 * n, sources: [] }
    for x in 2 * n..2 * n + 2 {
      stamp = Stamp { counter: u64(x), time: u64(x) }
      plan.sources.push(:column(records.size, stamp))
      records.extend(stamp.encode() + List.filled_by(3 * header.height, at => level(x, at)))
    }

    stocks[n % 2].store(shelf, edit packer, plan, records, 0)
  }

  for stock in stocks { shelf.add(stock) }
  shelf
}

fn expect_every_band(shelf: Shelf) {
  expect shelf.covers(2 * panel_count)
  for stored in shelf.panels {
    for band in 0..3 {
      var bytes = List.filled(2 * band_size, u8(0))
      shelf.read(stored, band, edit bytes)
      expect bytes == List.filled_by(
        2 * band_size,
        at => level(stored.first + at / band_size, band * band_size + at % band_size),
      )
    }
  }
}

test "every band reads back, however many panels the disk had room for" {
  (spooled, spare) = (each(0..=panel_count), each(0, 100))
  Fs.free_bytes = spooled * panel_size + spare
  var shelf = filled_shelf()
  expect shelf.panels.count(stored => stored.place is :spool(_, _)) == spooled
  expect_every_band(shelf)
  shelf.move_to_memory()
  expect_every_band(shelf)
}

test "a spool that can't be read in full is an error" {
  shelf = filled_shelf()
  var bytes = List.filled(2 * band_size, u8(0))
  Disk.read_at.answer_next(each(:ok(2 * band_size - 1), :failed(:denied)))
  expect shelf.read(shelf.panels[0], 0, edit bytes) fails io.Error { .. }
}

test "panels only cover a picture if none is missing or repeated" {
  var shelf = filled_shelf()
  expect not shelf.covers(2 * panel_count - 1) and not shelf.covers(2 * panel_count + 1)
  shelf.panels[1] = shelf.panels[0]
  expect not shelf.covers(2 * panel_count)
}
