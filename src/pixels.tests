import random

fn noise(size: Size, seed: u8) -> List<u8> {
  var rng = random.new(seed)
  List.filled_by(size, _ => u8(rng.below(256)))
}

test "separating gives each color a vector" {
  rgb = noise(3 * vector_size, 1)
  (red, green, blue) = separate_group(rgb)
  for k in 0..vector_size { expect [red[k], green[k], blue[k]] == rgb[3 * k..3 * k + 3] }
}

test "cutting puts each level in its band, and pads with zeros" {
  (width, height) = (each(1..10), each(0..50))
  columns = List.filled_by(width, x => noise(3 * height, u8(x)))
  var expected = List<u8>(), borrowed = List<[u8]>()
  for top in 0..height by band_rows {
    for column in columns {
      for at in 3 * top..3 * top + band_size { expected.push(column.get(at) else 0) }
    }
  }

  for column in columns { borrowed.push(column) }
  var bands = noise(expected.size, 99)
  cut_into_bands(borrowed, edit bands)
  expect bands == expected
}

test "transposing swaps rows and columns, separates the colors and may reverse" {
  (width, is_reversed) = (each(0..=max_width), each(false, true))
  band = noise(padded_size(width), 2)
  var planes = List.filled(planes_size, u8(0))
  transpose(band, width, is_reversed, edit planes)
  for row in 0..band_rows {
    for color in Color.all {
      levels = List.filled_by(width, x => band[x * band_size + 3 * row + Int(color)])
      expect plane(planes, width, is_reversed, row, color)
        == if is_reversed { levels.reversed() } else { levels }
    }
  }
}

test "weaving makes triples" {
  width = each(0..100)
  planes = [noise(width, 4), noise(width, 5), noise(width, 6)]
  var rgb = List.filled(3 * width, u8(0))
  weave(planes[0], planes[1], planes[2], edit rgb)
  expect rgb == List.filled_by(3 * width, at => planes[at % 3][at / 3])
}
