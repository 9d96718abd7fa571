// Reads a capture's columns, and puts those that the picture will show on a shelf.
import io
import ./activity { Envelope }
import ./capture { Damage }
import ./panel { CaptureChanged, Packer }
import ./pixels { Color }
import ./shelf { Shelf, Stock }
import ./strip { Strip }

// Reads to the end. The reader's buffer holds each column until it's packed or removed.
pub fn in_order(edit reader: io.Reader, edit strip: Strip, shown: Color?, edit shelf: Shelf) {
  record_size = strip.header.record_size()
  batch_size = panel.width_for(strip.header) * record_size
  var envelope = Envelope.new(), packer = Packer.new(strip.header, shown), stock = Stock.new(0)
  loop {
    has_ended = add_batch(edit reader, edit strip, edit envelope, batch_size)
    for plan in strip.plan(has_ended) {
      bytes = packer.pack(plan, reader.buffered(), reader.position()) catch CaptureChanged(_) {
        panic("a buffer doesn't change")
      }

      stock.store(shelf, plan.first, plan.sources.size, bytes)
    }

    if has_ended { return shelf.add(stock) }
    reader.skip(strip.needed_from() - reader.position())
  }
}

// Adds each record as soon as it's whole, so that damage is reported at once. Returns true if the
// capture has ended.
fn add_batch(
  edit reader: io.Reader,
  edit strip: Strip,
  edit envelope: Envelope,
  size: Size,
) -> Bool {
  record_size = strip.header.record_size()
  end = strip.offset + size
  while strip.offset < end {
    added = strip.offset - reader.position()
    _ = reader.fill(added + record_size)
    fresh = reader.buffered()[added..].first_items(end - strip.offset)
    if fresh.is_empty() { return true }
    if fresh.size < record_size { fail Damage.cut_short(strip.offset) }
    records = fresh[..fresh.size.round_down(record_size)]
    envelope.enclose(records, record_size)
    strip.add(records, envelope)
  }

  false
}
