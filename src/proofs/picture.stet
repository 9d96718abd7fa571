// The steps from a panel's bands to the picture's rows.
part of picture

import ../capture
import ../history { History }
import ../panel { Packer, Plan }

// `after` is `before`, with the panel's first `count` rows painted from `bands`.
spec fn Picture.has_painted(
  self,
  before: png.Rows,
  after: png.Rows,
  panel: Panel,
  bands: [u8],
  count: Int,
) -> Bool {
  after.has_shape_of(before) and every y in 0..before.count {
    every at in 0..before.level_count {
      after.level(y, at)
        == if y < count and @is_in(panel, at) {
          @level_from(panel, bands, y, at)
        } else {
          before.level(y, at)
        }
    }
  }
}

// As `level_from`, but from the planes of one band.
spec fn Picture.turned_level(self, panel: Panel, planes: [u8], row: Int, at: Int) -> u8? {
  pixels.turned_level(
    planes,
    @look.direction is :right,
    @order_of(at) - panel.first,
    3 * row + @color_of(at),
  )
}

// The claims of `compose`, `Strip.plan`, `Stock.store` and `Painter.paint` fit together: the pixels
// at an x are those of a record that has the stamp that's listed there. That each is handed what
// the one before it made, across cores, is only tested.
pub proof fn pixels_match_times(
  picture: Picture,
  laid_out: [timetable.Slot],
  header: capture.Header,
  past: History,
  plan: Plan,
  packer: Packer,
  records: [u8],
  records_at: Int,
  panel: Panel,
  rows: png.Rows,
  part: Part,
  y: Int,
  at: Int,
) {
  require picture.width == laid_out.size, plan.shows(laid_out, header, past)
  require panel.first == plan.first, panel.width == plan.sources.size
  require packer.has_packed(panel.packed, plan, records, records_at)
  require picture.shows(rows, part, panel)
  require 0 <= y < part.count, part.top + y < packer.header.height
  require 0 <= at < picture.level_count(), picture.is_in(panel, at)

  spec listed = if picture.look.direction is :right { laid_out.reversed() } else { laid_out }
  spec x = if picture.look.color is none { at / 3 } else { at }
  claim if listed[x] is :column(stamp) {
    any record in 0..records.size {
      capture.stamp_in(records[record..]) == stamp
        and records.get(record + capture.stamp_size + 3 * (part.top + y) + picture.color_of(at))
          is some(level)
        and rows.level(y, at) == level
    }
  }
}
