import random

fn banded(rgb: [u8]) -> List<u8> {
  var column = List.filled(rgb.size.round_up(band_size), u8(0))
  pixels.separate(rgb, edit column)
  column
}

fn learned(rgb: [u8]) -> Background { Background.learn([rgb]) }

test "the background is each level's median" {
  columns: List<List<u8>> = [[10, 200, 3], [255, 20, 2], [11, 21, 1]]
  expect Background.learn([columns[0][..], columns[1][..], columns[2][..]]).levels
    == banded([11, 21, 2])
}

test "comparing agrees with a plain count" (height: u8, tolerance: u8, seed: u8) {
  var rng = random.new(seed)
  empty = List.filled_by(3 * Int(height), _ => u8(rng.below(256)))

  // Half of the differences are at the edge of the tolerance, on one side or the other.
  seen = empty.map(level => {
    edge = (Int(tolerance) + rng.below(2)) * (2 * rng.below(2) - 1)
    if rng.below(2) == 0 { level } else { u8((level + edge).clamp(0, 255)) }
  })

  var changed = List.filled(pixels.band_count(height), u32(0xdead_beef))
  activity = learned(empty).compare(banded(seen), tolerance, edit changed)
  var expected = List.filled(changed.size, u32(0)), count = 0
  for row in 0..Int(height) {
    if [0, 1, 2].any(c => (Int(seen[3 * row + c]) - Int(empty[3 * row + c])).abs() > tolerance) {
      expected[row / 32] |= u32(1) << (row % 32)
      count += 1
    }
  }

  expect changed == expected and activity == count
}

test "following moves each level by one at most" {
  var background = learned([0, 0, 100, 100, 255, 255])
  background.follow(banded([0, 255, 0, 101, 255, 0]))
  expect background.levels == banded([0, 1, 99, 101, 255, 254])
}
