// Holds the panels from when their columns arrive until the picture is painted.
import ./pixels { band_size }

// `first` is how many x's come before it in time.
pub data Panel { first: Size, width: Size, bytes: List<u8> }

pub type Shelf { pub readonly panels: List<Panel> }

// Takes the panels in any order.
pub fn Shelf.new(take panels: List<Panel>) -> Shelf {
  panels.sort_by_int(panel => panel.first)
  Shelf { panels }
}

// Whether the panels have each of `width` x's, just once.
pub fn Shelf.covers(self, width: Size) -> Bool {
  var next = 0
  for panel in @panels {
    if panel.first != next { return false }
    next += panel.width
  }

  next == width
}

// Fills `bands` from the panel, beginning with the band `first`.
pub fn Shelf.read(self, panel: Panel, first: Size, edit bands: [u8]) {
  bands.copy_from(panel.bytes[first * panel.width * band_size..][..bands.size])
}
