import random

fn noise(size: Size, seed: u8) -> List<u8> {
  var rng = random.new(seed)
  List.filled_by(size, _ => u8(rng.below(256)))
}

test "separating puts each color in its place, and pads with zeros" {
  height = each(0..100)
  rgb = noise(3 * height, 1)
  var expected = List.filled(banded_size(height), u8(0))
  for row in 0..height {
    for color in Color.all { expected[position(row, color)] = rgb[3 * row + Int(color)] }
  }

  var banded = noise(expected.size, 2)
  separate(rgb, edit banded)
  expect banded == expected
}

test "transposing swaps rows and columns, and leaves the rest of each row alone" {
  (width, band, spare) = (each(0..50), each(0..2), each(0, 5))
  columns = List.filled_by(width, x => noise(2 * band_size, u8(x)))
  stride = width + spare
  var rows = noise(band_size * stride, 99)
  var expected = copy rows
  for x, column in columns {
    for row in 0..band_size { expected[row * stride + x] = column[band * band_size + row] }
  }

  var borrowed = List<[u8]>()
  for column in columns { borrowed.push(column) }
  transpose(borrowed, band, edit rows, u32(stride))
  expect rows == expected
}

test "mirroring reverses a row" {
  original = noise(each(0..200), 3)
  var row = copy original
  mirror(edit row)
  expect row == original.reversed()
}

test "weaving makes triples" {
  width = each(0..100)
  planes = [noise(width, 4), noise(width, 5), noise(width, 6)]
  var rgb = List.filled(3 * width, u8(0))
  weave(planes[0], planes[1], planes[2], edit rgb)
  expect rgb == List.filled_by(3 * width, at => planes[at % 3][at / 3])
}
