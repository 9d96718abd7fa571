// A made-up 100 m final, so that the program can be tried without a camera.
import random
import ./capture { Header, Stamp }

const lane_height = 64
const height = lane_height * runners.size
const gun = 5_000_000_000_000

// The camera takes a column each millisecond, from 9 s to 13 s after the gun.
const first_ms = 9_000
const last_ms = 13_000

type Rgb = [u8; 3]

// `chest_ms` is when the front of the torso reaches the line.
data Runner { chest_ms: Int, vest: Rgb, skin: Rgb }

// One runner for each lane. Lanes 3 and 6 tie, and lane 8 pulls up and jogs in.
const runners = [
  Runner { chest_ms: 10_312, vest: [30, 90, 200], skin: [120, 75, 50] },
  Runner { chest_ms: 10_148, vest: [20, 140, 70], skin: [205, 150, 115] },
  Runner { chest_ms: 10_021, vest: [240, 190, 20], skin: [85, 55, 40] },
  Runner { chest_ms: 9_934, vest: [210, 30, 40], skin: [105, 65, 45] },
  Runner { chest_ms: 9_937, vest: [20, 30, 90], skin: [190, 135, 100] },
  Runner { chest_ms: 10_021, vest: [240, 120, 20], skin: [140, 90, 60] },
  Runner { chest_ms: 10_230, vest: [110, 40, 150], skin: [210, 160, 125] },
  Runner { chest_ms: 12_405, vest: [0, 150, 160], skin: [95, 60, 45] },
]

// A rounded stroke between two points. x is milliseconds behind the chest, and y is a lane's row.
data Limb { from: (F64, F64), to: (F64, F64), radius: F64, is_clothed: Bool = false }

const body = [
  Limb { from: (7.0, 21.0), to: (11.0, 34.0), radius: 7.0, is_clothed: true },
  Limb { from: (11.0, 36.0), to: (4.0, 41.0), radius: 4.0, is_clothed: true },
  Limb { from: (4.5, 8.5), to: (4.5, 9.5), radius: 4.5 },
  Limb { from: (4.0, 22.0), to: (-5.0, 27.0), radius: 2.0 },
  Limb { from: (-5.0, 27.0), to: (-13.0, 20.0), radius: 1.8 },
  Limb { from: (10.0, 19.0), to: (23.0, 20.0), radius: 2.0 },
  Limb { from: (23.0, 20.0), to: (26.0, 30.0), radius: 1.8 },
  Limb { from: (4.0, 41.0), to: (-5.0, 45.0), radius: 2.8 },
  Limb { from: (-5.0, 45.0), to: (-1.0, 58.0), radius: 2.0 },
  Limb { from: (13.0, 37.0), to: (21.0, 50.0), radius: 3.0 },
  Limb { from: (21.0, 50.0), to: (36.0, 53.0), radius: 2.0 },
]

fn Limb.covers(self, x: F64, y: F64) -> Bool {
  (along_x, along_y) = (@to.0 - @from.0, @to.1 - @from.1)
  (dx, dy) = (x - @from.0, y - @from.1)
  share = ((dx * along_x + dy * along_y) / (along_x.powi(2) + along_y.powi(2))).clamp(0.0, 1.0)
  (dx - share * along_x).powi(2) + (dy - share * along_y).powi(2) <= @radius.powi(2)
}

fn color_at(ms: Int, row: Int) -> Rgb {
  runner = runners[row / lane_height]
  (x, y) = (ms - runner.chest_ms, row % lane_height)
  if x.abs() <= 40 and body.first_where(limb => limb.covers(F64(x), F64(y))) is some(limb) {
    return if limb.is_clothed { runner.vest } else { runner.skin }
  }

  // The finish line is white, with a dark mark where each lane line crosses it.
  if y < 2 { [60, 60, 66] } else { [232, 228, 220] }
}

fn is_dropped(ms: Int) -> Bool { 10_085 <= ms < 10_097 }

// Passes the capture to `add`, a piece at a time.
pub fn write<E>(add: fn([u8]) fails E) {
  add(Header { gun, height }.encode())
  var noise = random.new(1)
  for ms in first_ms..=last_ms {
    if is_dropped(ms) { continue }
    var record = Stamp { counter: u64(ms), time: u64(gun + ms * 1_000_000) }.encode()
    for row in 0..height {
      grain = u8(noise.below(7))
      for level in color_at(ms, row) { record.push(level + grain) }
    }

    add(record)
  }
}

test "the demo is a header and whole columns, without the 12 that were dropped" {
  var bytes = List<u8>()
  write(piece => bytes.extend(piece))
  expect bytes.size == capture.header_size + 3989 * Header.decode(bytes).record_size()
}
