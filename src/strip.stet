// Takes a capture's columns as they arrive, and keeps those that the picture will show.
import ./capture { Damage, Header, Stamp }
import ./layout { Column }
import ./pixels

pub type Strip {
  header: Header,
  offset: Int = capture.header_size,
  previous: Stamp? = none,
  columns: List<Column> = [],
}

pub fn Strip.new(header: Header) -> Strip { Strip { header } }

// `record` is shorter than a whole one if the stream ended inside it.
pub fn Strip.add(edit self, record: [u8]) {
  require record.size <= @header.record_size()

  if record.size < @header.record_size() { fail Damage.cut_short(@offset) }
  stamp = Stamp.decode(record)
  var column = Column { stamp, pixels: List.filled(pixels.banded_size(@header.height), u8(0)) }
  if @previous is some(previous) {
    column.dropped_before = capture.dropped_between(previous, stamp, @offset)
  }

  pixels.separate(record[capture.stamp_size..], edit column.pixels)
  @columns.push(column)
  @previous = stamp
  @offset += record.size
}

pub fn Strip.finish(take self) -> List<Column> {
  if @previous is none { fail Damage.no_columns }
  take @columns
}
