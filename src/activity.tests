import random

fn envelope_of(columns: [List<u8>]) -> Envelope {
  var envelope = Envelope.new()
  records = columns.flat_map(column => concat([[u8(0xee); stamp_size], column]))
  envelope.enclose(records, stamp_size + columns[0].size)
  envelope
}

fn learned(rgb: [u8], tolerance: u8) -> Background { Background.learn([rgb], tolerance) }

test "the background is each level's median" {
  columns: List<List<u8>> = [[10, 200, 3], [255, 20, 2], [11, 21, 1]]
  expect Background.learn([columns[0][..], columns[1][..], columns[2][..]], 0).levels == [11, 21, 2]
}

test "medians agree with sorting" {
  (count, spread) = (each(1..=learning_columns), each(3, 256))
  var rng = random.new(count)
  columns = List.filled_by(count, _ => List.filled_by(70, _ => u8(255 - rng.below(spread))))
  var borrowed = List<[u8]>()
  for column in columns { borrowed.push(column) }
  expect medians(borrowed)
    == List.filled_by(70, at => columns.map(column => column[at]).sorted()[count / 2])
}

test "an envelope has each level's extremes" {
  (count, size) = (each(1..11), each(3, 96, 201))
  var rng = random.new(count)
  columns = List.filled_by(count, _ => List.filled_by(size, _ => u8(rng.below(256))))
  envelope = envelope_of(columns)
  for at in 0..size {
    levels = columns.map(column => column[at])
    expect envelope.lowest[at] == levels.min() and envelope.highest[at] == levels.max()
  }
}

test "comparing agrees with a plain count" (last_row: u8, tolerance: u8, seed: u8) {
  height = Int(last_row) + 1
  var rng = random.new(seed)
  empty = List.filled_by(3 * height, _ => u8(rng.below(256)))

  // The differences are at the edge of the tolerance, on one side or the other. In some columns
  // they're half of the levels, and in some so few that most groups have none.
  rarity = [2, 30, 500][rng.below(3)]
  columns = List.filled_by(3, _ => empty.map(level => {
    edge = (Int(tolerance) + rng.below(2)) * (2 * rng.below(2) - 1)
    if rng.below(rarity) > 0 { level } else { u8((level + edge).clamp(0, 255)) }
  }))

  var background = learned(empty, tolerance)
  for batch in [columns[..2], columns[2..]] {
    background.narrow_to(envelope_of(batch))
    for seen in batch {
      var expected = List.filled(height.ceil_div(32), u32(0)), count = 0
      for row in 0..height {
        if [0, 1, 2].any(
          c => (Int(seen[3 * row + c]) - Int(empty[3 * row + c])).abs() > tolerance
        ) {
          expected[row / 32] |= u32(1) << (row % 32)
          count += 1
        }
      }

      expect background.compare(seen) == count and background.changed == expected
    }
  }
}

test "following moves each level by one at most" {
  column: List<u8> = [0, 255, 0, 101, 255, 0]
  var background = learned([0, 0, 100, 100, 255, 255], 0)
  background.follow(column, envelope_of([column]))
  expect background.levels == [0, 1, 99, 101, 255, 254]
}

test "following can make a quiet column active" {
  columns: List<List<u8>> = [[102, 0, 0], [98, 0, 0]]
  var background = learned([100, 0, 0], 2)
  background.narrow_to(envelope_of(columns))
  expect background.compare(columns[1]) == 0
  background.follow(columns[0], envelope_of(columns))
  expect background.compare(columns[1]) == 1
}
