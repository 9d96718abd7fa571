// What a picture shows, from a file and from a pipe.
import server/scenarios { CommandResult, run_command, start_command, wait, write_file }
import ../capture { Stamp }
import ../helpers
import ../main { with_tool }
import ../plain
import ../ruler
import ../samples { drawn_capture, encode, gray, gun, numbered_capture, stamp_of, steady_columns }
import ./stage { expect_plain_answer, outcome, saved, saved_times, with_green_picture }

test "each x has its own column's pixels and stamp, in either direction" with scenarios {
  (direction, height) = (each("left", "right"), each(1, 32, 135))
  counters = List.filled_by(70, i => u8(if i < 20 { i } else { i + 3 }))
  with_tool(() => {
    input = numbered_capture(height, counters)
    expect run_command("picture - -o p --threshold 0 --direction {direction}", input: input)
      == CommandResult {}
    image = helpers.decode_png(saved("p"))
    times = saved_times("p")
    expect image.width == 73 and image.rows.size == height + ruler.height and times.gun == gun
    for counter in 0..73 {
      x = if direction == "left" { counter } else { 72 - counter }
      if 20 <= counter < 23 {
        expect times.slots[x] == :gap(3) and image.pixel(x, 0) == [255, 0, 255]
        continue
      }

      expect times.slots[x]
        == :column(Stamp { counter: u64(counter), time: gun + 1001 * u64(counter) })
      for y in 0..height { expect image.pixel(x, y) == [u8(counter), u8(y), 7] }
    }
  })
}

test "one color comes out in gray, and a gap still shows" with scenarios {
  with_tool(() => {
    write_file("in", numbered_capture(9, [3, 4, 6]))
    for (color, top, bottom) in [
      ("red", [u8(6), 255, 4, 3], [u8(6), 0, 4, 3]),
      ("green", [0, 255, 0, 0], [8, 0, 8, 8]),
      ("blue", [7, 255, 7, 7], [7, 0, 7, 7]),
    ] {
      expect run_command("picture in -o p --color {color}") == CommandResult {}
      image = helpers.decode_png(saved("p"))
      expect image.rows[0] == top and image.rows[8] == bottom
    }
  })
}

test "a gray picture has the green levels, and times from before the gun to past an hour"
    with scenarios {
  with_green_picture(() => {
    expect helpers.decode_png(saved("p")).rows[2][2..7] == "ztttz".bytes
    expect run_command("times p").stdout.lines() == [
      "x,kind,counter,timestamp,seconds,missing",
      "0,column,1,16777216,-0.016777216,",
      "1,seam,,,,6",
      "2,column,8,3603611779072,3603.578224640,",
      "3,column,9,3603628556288,3603.595001856,",
      "4,column,10,3603645333504,3603.611779072,",
      "5,column,11,3603662110720,3603.628556288,",
      "6,column,12,3603678887936,3603.645333504,",
      "7,gap,,,,2",
      "8,gap,,,,2",
      "9,column,15,3603729219584,3603.695665152,",
      "10,seam,,,,2",
      "11,column,18,3603779551232,3603.745996800,",
      "12,column,19,3603796328448,3603.762774016,",
      "13,column,20,3603813105664,3603.779551232,",
      "14,column,21,3603829882880,3603.796328448,",
      "15,column,22,3603846660096,3603.813105664,",
      "16,seam,,,,1",
      "17,column,24,3603880214528,3603.846660096,",
    ]
  })
}

// Reads the picture `p` back as such a drawing, with `|` for a seam. It checks that each column's
// pixels are those that came with its stamp.
fn redrawn(drawing: Str) -> Text {
  image = helpers.decode_png(saved("p"))
  times = saved_times("p")
  var shown = ""
  for x, slot in times.slots {
    (character, top): (u8, [u8; 3]) = match slot {
      :column(stamp) => {
        n = Int(stamp.counter)
        expect stamp == stamp_of(n)
        (drawing[n], [if drawing[n] == '0' { 200 } else { u8(n % 100) }; 3])
      }
      :gap(_) => ('x', [255, 0, 255])
      :seam(_) => ('|', [0, 200, 255])
    }

    expect image.pixel(x, 0) == top
    shown.push_char(Char(character))
  }

  shown
}

test "empty stretches are shortened, and the rest keep their stamps" with scenarios {
  drawing = "{"0".repeat(40)}1234210000000300004000000xx000000"
  with_tool(() => {
    write_file("in", drawn_capture(drawing))
    for (options, expected) in [
      ("--margin 2 --direction left", "00|0012342100|0030000400|00xx00|00"),
      ("--margin 1 --threshold 3 --direction left", "0|2342|030|040|0xx0|0"),
      ("--margin 1 --threshold 3", "0|0xx0|040|030|2432|0"),
      ("--margin 1 --tolerance 200 --direction left", "0|0xx0|0"),
      ("--margin 1 --threshold 0 --direction left", drawing),
    ] {
      expect run_command("picture in -o p {options}") == CommandResult {}
      expect redrawn(drawing) == expected
    }
  })
}

test "the usual threshold is 1% of the height, rounded up" with scenarios {
  (height, least) = each((100, 1), (101, 2), (300, 3))
  changed = each(least - 1, least)
  input = encode(steady_columns(40, n => {
    gray(height, row => if n == 35 and row < changed { 0 } else { 200 })
  }))

  with_tool(() => {
    expect run_command("picture - -o p --margin 1", input: input) == CommandResult {}
    times = saved_times("p")
    expect times.slots.has(:column(stamp_of(35))) == (changed == least)
  })
}

test "the usual margin is 40 columns, and the usual tolerance 32" with scenarios {
  (level, width) = each((168, 81), (167, 163))
  input = encode(steady_columns(300, n => [200, u8(if n == 150 { level } else { 200 }), 200]))
  with_tool(() => {
    expect run_command("picture - -o p", input: input) == CommandResult {}
    expect helpers.decode_png(saved("p")).width == width
  })
}

test "fading daylight isn't activity" with scenarios {
  input = encode(steady_columns(3000, n => gray(1, _ => 200 - n / 300)))
  with_tool(() => {
    expect run_command("picture - -o p --tolerance 2 --margin 1", input: input) == CommandResult {}
    expect helpers.decode_png(saved("p")).width == 3
  })
}

test "a file gives the plain version's picture and suggestions" (seed: u32) with scenarios {
  race = plain.any_race(seed)
  with_tool(() => {
    write_file("in", race.capture())
    expect_plain_answer(race, run_command("picture in -o p {race.options()}"))
  })
}

test "a pipe gives the plain version's picture and suggestions" (seed: u32) with scenarios {
  race = plain.any_race(seed)
  with_tool(() => {
    printed = run_command("picture - -o p {race.options()}", input: race.capture())
    expect_plain_answer(race, printed)
  })
}

test "a capture may arrive in pieces of any size" (seed: u32) with scenarios {
  race = plain.any_race(seed)
  input = race.capture()
  with_tool(() => {
    running = start_command("picture - -o p {race.options()}")
    for piece in input.chunks(1 + input.size / 50) {
      running.type_bytes(piece)
      wait(1ms)
    }

    running.close_input()
    expect_plain_answer(race, outcome(running))
  })
}

// A batch has 256 of these columns. After a quiet one, a runner's margin has to be fetched from it.
test "a runner may arrive on either side of a batch's edge" with scenarios {
  (source, margin, arrival) = (each("in", "-"), each(1, 3, 300), each(767..772))
  race = plain.quiet_race(1030, [arrival, 1023], margin)
  with_tool(() => {
    write_file("in", race.capture())
    printed = run_command("picture {source} -o p {race.options()}", input: race.capture())
    expect_plain_answer(race, printed)
  })
}

test "cores that work at once give the same picture, in any order" with scenarios {
  source = each("in", "-")
  input = drawn_capture("{"0".repeat(250)}4x{"0".repeat(262)}1234{"0".repeat(500)}3333xx0")
  options = "--margin 9 --lanes 2"
  with_tool(() => {
    write_file("in", input)
    piped = run_command("picture - -o piped {options}", input: input)
    simulate(only: [], () => {
      expect run_command("picture {source} -o p {options}", input: input) == piped
    })

    expect saved("p") == saved("piped")
  })
}
