// The steps from a panel's bands to the picture's rows.
part of picture

// `after` is `before`, with the panel's first `count` rows painted from `bands`.
spec fn Picture.has_painted(
  self,
  before: png.Rows,
  after: png.Rows,
  panel: Panel,
  bands: [u8],
  count: Int,
) -> Bool {
  after.has_shape_of(before) and every y in 0..before.count {
    every at in 0..before.level_count {
      after.level(y, at)
        == if y < count and @is_in(panel, at) {
          @level_from(panel, bands, y, at)
        } else {
          before.level(y, at)
        }
    }
  }
}

// `bands` begins with `count` bands of a panel, from the band `first` on.
proof fn bands_are_a_part(
  packed: [u8],
  bands: [u8],
  width: Int,
  first: Int,
  count: Int,
  x: Int,
  at: Int,
) {
  require 0 <= first,
    0 <= x < width,
    0 <= at < count * band_size,
    count * width * band_size <= bands.size
  require appears_at(packed, bands[..count * width * band_size], first * width * band_size)
  claim pixels.banded_level(bands, width, x, at)
    == pixels.banded_level(packed, width, x, first * band_size + at)
}

// As `level_from`, but from the planes of one band.
spec fn Picture.turned_level(self, panel: Panel, planes: [u8], row: Int, at: Int) -> u8? {
  pixels.turned_level(
    planes,
    @look.direction is :right,
    @order_of(at) - panel.first,
    3 * row + @color_of(at),
  )
}

proof fn turned_band_has_row(
  picture: Picture,
  panel: Panel,
  bands: [u8],
  planes: [u8],
  top: Int,
  row: Int,
) {
  require 0 <= top, top % band_rows == 0, 0 <= row < band_rows, 3 * top * panel.width <= bands.size
  require every x in 0..panel.width {
    pixels.is_turned(
      planes,
      bands[3 * top * panel.width..],
      picture.look.direction is :right,
      x,
      band_size,
    )
  }

  claim every at in 0..picture.level_count() {
    if picture.is_in(panel, at) {
      picture.turned_level(panel, planes, row, at)
        == picture.level_from(panel, bands, top + row, at)
    }
  }
}
