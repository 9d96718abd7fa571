// A *panel* is the pixels of a few neighboring x's of the picture. It holds the first band of rows
// of each, then the second band of each, and so on, so that a painter finds its rows in one piece.
import ./capture { Header, Stamp, stamp_in, stamp_size }
import ./history { History }
import ./pixels { Color, band_size }
import ./timetable { Slot }

// About what fits in a core's cache along with the records that it's made from.
pub const usual_bytes = 576 * 1024

// The most x's in a panel.
pub fn width_for(header: Header) -> Size {
  claim 1 <= result <= pixels.max_width

  (usual_bytes / (3 * header.height)).round_down(32).clamp(32, pixels.max_width)
}

// How many bytes of the capture fill a panel.
pub fn bytes_to_fill(header: Header) -> Size { width_for(header) * header.record_size() }

// A batch has a panel's worth of records. If those are short and the capture is long, it has
// several panels' worth, or the time would go on system calls and on taking turns.
pub fn batch_size(header: Header, capture_size: Size) -> Size {
  one = bytes_to_fill(header)
  max(min(capture_size / 64, usual_bytes).round_down(one), one)
}

// Where an x's pixels come from. `offset` is that of the column's record in the capture.
pub type Source = column(offset: Size, stamp: Stamp) | gap | seam

pub fn Source.of(slot: Slot, offset: Size) -> Source {
  match slot {
    :column(stamp) => :column(offset, stamp)
    :gap(_) => :gap
    :seam(_) => :seam
  }
}

// What a panel shows. `first` is how many x's come before it in time.
pub data Plan { first: Size, sources: List<Source> }

// One after another, the plans have each x from `from` up to `to`, and none is too wide to paint.
pub spec fn tile(plans: [Plan], from: Int, to: Int) -> Bool {
  (plans.last()?.end() else from) == to and every i, plan in plans {
    plan.first == (if i == 0 { from } else { plans[i - 1].end() })
      and 1 <= plan.sources.size <= pixels.max_width
  }
}

spec fn Plan.end(self) -> Int { @first + @sources.size }

// Each source is the one for the slot at its x.
pub spec fn Plan.shows(self, slots: [Slot], header: Header, past: History) -> Bool {
  every i, source in @sources {
    @first + i < slots.size and source.is_for(slots[@first + i], header, past)
  }
}

// A column's pixels come from the record that was delivered with its stamp.
pub spec fn Source.is_for(self, slot: Slot, header: Header, past: History) -> Bool {
  match self {
    :column(offset, stamp) => slot == :column(stamp) and any n, delivery in past.deliveries {
      delivery.stamp() == stamp and offset == capture.header_size + n * header.record_size()
    }
    :gap => slot is :gap(_)
    :seam => slot is :seam(_)
  }
}

// The part of the capture that has the plan's columns, if it has any.
pub fn Plan.span(self, header: Header) -> (Size, Size)? {
  :column(first, _) = try @sources.first_where(source => source is :column(_, _)) else return none
  :column(last, _) = try @sources.last_where(source => source is :column(_, _)) else return none
  (first, last + header.record_size())
}

// A record no longer has the stamp that it had when it was measured.
pub data CaptureChanged {}

// Gaps and seams are drawn as dashes of a color on black. In shades of gray, they're white and
// black whichever color is shown.
fn dashes(height: Size, shown: Color?, rgb: [u8; 3], dash_rows: Size) -> List<u8> {
  ink = if shown is none { rgb } else { [u8(255); 3] }
  List.filled_by(3 * height, at => if at / 3 / dash_rows % 2 == 0 { ink[at % 3] } else { 0 })
}

// Makes panels, each in the memory of the last.
pub type Packer {
  pub readonly header: Header,
  gap: List<u8>,
  seam: List<u8>,
  buffer: List<u8> = [],
  size: Size = 0,
}
  claim @size <= @buffer.size
  claim @gap.size == 3 * @header.height and @seam.size == 3 * @header.height

pub fn Packer.new(header: Header, shown: Color?) -> Packer {
  gap = dashes(header.height, shown, [255, 0, 255], 8)
  Packer { header, gap, seam: dashes(header.height, shown, [0, 200, 255], 2) }
}

// Whether `bands` has the pixels of each of the plan's sources, at its own x. A column's come from
// a record that has its stamp.
pub spec fn Packer.has_packed(
  self,
  bands: [u8],
  plan: Plan,
  records: [u8],
  records_at: Int,
) -> Bool {
  every x, source in plan.sources {
    @pixels_of(source, records, records_at) is some(rgb) and every at, level in rgb {
      pixels.banded_level(bands, plan.sources.size, x, at) == level
    }
  }
}

spec fn Packer.pixels_of(self, source: Source, records: [u8], records_at: Int) -> [u8]? {
  match source {
    :column(offset, stamp) => {
      (from, to) = (offset - records_at, offset - records_at + stamp_size + 3 * @header.height)
      if from < 0 or to > records.size or stamp_in(records[from..to]) != stamp { return none }
      records[from + stamp_size..to]
    }
    :gap => @gap
    :seam => @seam
  }
}

// `records` is a part of the capture that covers the plan's span, and begins at `records_at`.
pub fn Packer.pack(edit self, plan: Plan, records: [u8], records_at: Size) {
  claim if succeeds { (old self).has_packed(@bytes(), plan, records, records_at) }

  claim @header == old @header and @gap == old @gap and @seam == old @seam

  var columns = List<[u8]>()
  for x, source in plan.sources {
    invariant columns.size == x
    invariant every i, column in columns {
      @pixels_of(plan.sources[i], records, records_at) == column
    }

    match source {
      :column(offset, stamp) => {
        record = records[offset - records_at..][..@header.record_size()]
        if Stamp.decode(record) != stamp { fail CaptureChanged {} }
        columns.push(record[stamp_size..])
      }
      :gap => columns.push(@gap)
      :seam => columns.push(@seam)
    }
  }

  @size = pixels.band_count(@header.height) * columns.size * band_size
  @buffer.grow_to(@size, 0)
  pixels.cut_into_bands(columns, edit @buffer[..@size])
}

// The last panel that was packed.
pub fn Packer.bytes(self) -> [u8] { @buffer[..@size] }
