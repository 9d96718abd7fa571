// Lemmas about counting changed pixels.
part of activity

proof fn count_skips(column: [u8], track: [u8], tolerance: Int, from: Int, to: Int) {
  require 0 <= from <= to, every row in from..to { not has_changed(column, track, tolerance, row) }
  claim changed_count(column, track, tolerance, to) == changed_count(column, track, tolerance, from)
}

proof fn count_adds_group(column: [u8], track: [u8], tolerance: Int, first: Int, rows: u32) {
  require 0 <= first
  require every k in 0..32 {
    has_bit32(rows, k) == has_changed(column, track, tolerance, first + k)
  }

  claim changed_count(column, track, tolerance, first + 32)
    == changed_count(column, track, tolerance, first) + rows.count_ones()

  prove every k in 0..33 {
    changed_count(column, track, tolerance, first + k)
      == changed_count(column, track, tolerance, first) + bits_below(rows, k)
  }

  prove bits_below(rows, 32) == rows.count_ones()
}

spec fn bits_below(word: u32, end: Int) -> Int {
  if end <= 0 { 0 } else { bits_below(word, end - 1) + Int(has_bit32(word, end - 1)) }
}
