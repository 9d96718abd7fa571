// Holds the panels from when their columns arrive until the picture is painted.
//
// The picture's first row needs every column, so all of it has to wait somewhere. It waits in
// *spools*, which are nameless files beside the picture. They're never synced, so they stay in the
// system's cache if it has room. A panel that no spool will take stays in memory.
import io
import ./disk
import ./draft
import ./panel { Packer, Plan }
import ./pixels { band_size }

pub type Place = spool(number: Size, at: Size) | memory(List<u8>)

// `first` is how many x's come before it in time. `packed` is what was put in its place.
pub data Panel { first: Size, width: Size, size: Size, place: Place, packed: ProofOnly<List<u8>> }

// It can't have been changed by anything outside the program.
pub spec fn Panel.is_in_memory(self) -> Bool { @place is :memory(bytes) and bytes == @packed }

pub type Shelf { spools: List<io.File>, pub readonly panels: List<Panel> = [] }

// Writes to one file take turns, so there's a spool for each of `core_count` cores.
pub fn Shelf.beside(path: Path, core_count: Size) -> Shelf {
  var spools = List<io.File>()
  while spools.size < core_count and take draft.nameless(path) is some(file) { spools.push(file) }
  Shelf { spools }
}

// What one core has stored.
pub type Stock { core: Size, spooled: Size = 0, has_failed: Bool = false, panels: List<Panel> = [] }

pub fn Stock.new(core: Size) -> Stock { Stock { core } }

// Packs the plan's panel and stores it. `records` and `records_at` are as for `Packer.pack`.
pub fn Stock.store(
  edit self,
  shelf: Shelf,
  edit packer: Packer,
  plan: Plan,
  records: [u8],
  records_at: Size,
) {
  claim if succeeds {
    @panels.last() is some(stored)
      and identical(@panels, old @panels + [stored])
      and stored.first == plan.first
      and stored.width == plan.sources.size
      and (old packer).has_packed(stored.packed, plan, records, records_at)
      and (stored.place is :spool(_, _) or stored.is_in_memory())
  }

  packer.pack(plan, records, records_at)
  bytes = packer.bytes()
  place = @spool(shelf, bytes) else Place.memory(bytes)
  (first, width) = (plan.first, plan.sources.size)
  @panels.push(Panel { first, width, size: bytes.size, place, packed: proof_only(bytes) })
}

fn Stock.spool(edit self, shelf: Shelf, bytes: [u8]) -> Place? {
  if @has_failed { return none }
  (try shelf.spools.get(@core)).write_at(@spooled, bytes) catch io.Error(_) {
    @has_failed = true
    return none
  }

  @spooled += bytes.size
  :spool(@core, @spooled - bytes.size)
}

pub fn Shelf.add(edit self, take stock: Stock) {
  @panels.append(take stock.panels)
  @panels.sort_by_int(panel => panel.first)
}

// The panels have each of `width` x's, just once.
pub spec fn Shelf.tiles(self, width: Int) -> Bool { are_tiles(@panels, width) }

spec fn are_tiles(panels: [Panel], width: Int) -> Bool {
  (every x in 0..width {
    any panel in panels { panel.first <= x < panel.first + panel.width }
  })
    and every i, panel in panels {
      panel.first + panel.width <= width
        and every before in 0..i { panels[before].first + panels[before].width <= panel.first }
    }
}

pub fn Shelf.covers(self, width: Size) -> Bool {
  claim if result { @tiles(width) }

  var next = 0
  for done, panel in @panels {
    invariant are_tiles(@panels[..done], next)

    if panel.first != next { return false }
    next += panel.width
  }

  next == width
}

// Fills `bands` from the panel, beginning with the band `first`.
pub fn Shelf.read(self, panel: Panel, first: Size, edit bands: [u8]) {
  claim if panel.is_in_memory() {
    succeeds and appears_at(panel.packed, bands, first * panel.width * band_size)
  }

  skipped = first * panel.width * band_size
  match panel.place {
    :spool(number, at) => disk.read_exactly(@spools[number], at + skipped, edit bands)
    :memory(bytes) => bands.copy_from(bytes[skipped..][..bands.size])
  }
}

// Gives the spools' room back to the disk.
pub fn Shelf.move_to_memory(edit self) {
  for edit panel in @panels {
    :spool(number, at) = panel.place else continue
    var bytes = List.filled(panel.size, u8(0))
    disk.read_exactly(@spools[number], at, edit bytes)
    panel.place = :memory(bytes)
  }

  @spools.clear()
}

// Call this once nothing more will be read. Freeing a large spool takes a while, which is best
// spent waiting for the disk.
pub fn Shelf.close_spools(self) {
  for spool in @spools { _ = Disk.close(spool.handle) }
}
