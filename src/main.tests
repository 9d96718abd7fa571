// These tests run the real main on a simulated machine.
import csv
import sim
import unix { SignalKind }
import server/scenarios {
  CommandResult, read_file_bytes, run_command, start_command, wait, write_file,
}
import ./capture { Stamp }
import ./helpers
import ./plain
import ./samples {
  Delivered, distance_capture, drawn_capture, encode, following_capture, gray, gun,
  lettered_columns, numbered_capture, stamp_of,
}
import ./scenes/stage {
  expect_plain_answer, outcome, refused, saved, saved_times, with_green_picture, with_heat,
}

pub fn with_tool(scene: fn()) { scenarios.run(main, autostart: false, scene) }

test "a capture with no whole column is refused, and no picture is saved" with scenarios {
  with_tool(() => {
    whole = numbered_capture(2, [1, 2])
    for (input, message) in [
      (copy whole[..5], "it isn't a capture"),
      (copy whole[..18], "it has no columns"),
      (copy whole[..39], "the column at byte 18 is cut short"),
    ] {
      write_file("in", input)
      expect run_command("picture in -o p") == refused("in: {message}")
    }

    expect read_file_bytes("p") is none
  })
}

test "a race whose last byte is missing still gets its results" with scenarios {
  whole = encode(
    lettered_columns("{"zzzzzz ".repeat(5)}zzzAAA AAAAAA AAAAAA AAAzzz zzzzzz zzzzzz"),
    gun_time: 0,
  )
  with_tool(() => {
    printed = run_command("picture - -o p --lanes 2", input: whole[..whole.size - 1])
    expect printed == CommandResult {
      exit_code: 3,
      stdout: "lane,x,confirmed,picture\n1,3,no,pae12bbbb\n2,4,no,pae12bbbb\n",
      stderr: """
        finish: -: the column at byte 238 is cut short
        finish: the picture stops at 10.083106816

        """,
    }

    expect run_command("results p -", input: printed.stdout.replace(",no,", ",yes,"))
      == CommandResult {
        stdout: "place,lane,time,seconds,x\n1,2,10.02,10.015997952,4\n2,1,10.04,10.032775168,3\n",
      }
  })
}

test "the track isn't learned from what follows a repeated counter" with scenarios {
  var columns =
    lettered_columns("{"zzzzzz ".repeat(4)}{"AAAzzz ".repeat(3)}zzzzzz {"AAAAAA ".repeat(12)}")
  for edit column in columns[8..] { column.stamp.counter -= 1 }
  with_tool(() => {
    write_file("in", encode(columns, gun_time: 0))
    expect run_command("picture in -o p --lanes 2") == CommandResult {
      exit_code: 3,
      stdout: "lane,x,confirmed,picture\n1,3,no,pd0500e5d\n2,,no,pd0500e5d\n",
      stderr: """
        finish: in: the counter at byte 194 isn't above the one before
        finish: the picture stops at 10.049552384

        """,
    }

    expect run_command("times p").stdout.lines() == [
      "x,kind,counter,timestamp,seconds,missing",
      "0,column,8,10049552384,10.049552384,",
      "1,column,7,10032775168,10.032775168,",
      "2,column,6,10015997952,10.015997952,",
      "3,column,5,9999220736,9.999220736,",
      "4,column,4,9982443520,9.982443520,",
      "5,column,3,9965666304,9.965666304,",
      "6,column,2,9948889088,9.948889088,",
      "7,column,1,9932111872,9.932111872,",
    ]
  })
}

test "one good column makes a picture, and less than one doesn't" with scenarios {
  columns = [(1, 0x250), (5, 0x250), (6, 0x251)].map(((counter, tick)) => {
    Delivered { stamp: Stamp { counter: u64(counter), time: u64(tick << 24) }, rgb: "zzzzzz".bytes }
  })

  input = encode(columns, gun_time: 0)
  with_tool(() => {
    expect run_command("picture - -o p --lanes 2", input: input[..39])
      == refused("-: the column at byte 18 is cut short")
    expect run_command("picture - -o p --lanes 2", input: input) == CommandResult {
      exit_code: 3,
      stdout: "lane,x,confirmed,picture\n1,,no,pca7ef4b0\n2,,no,pca7ef4b0\n",
      stderr: """
        finish: -: the timestamp at byte 40 isn't after the one before
        finish: the picture stops at 9.932111872

        """,
    }
  })
}

test "any damaged capture gives just what its good columns give" (
  seed: u32,
  cut: u16,
  flaw: plain.Flaw,
) with scenarios {
  whole = plain.any_race(seed)
  good = whole.first(1 + cut % whole.columns.size)
  (input, message) = good.damaged(flaw, whole.columns.size - good.columns.size)
  with_tool(() => {
    write_file("in", input)
    alone = run_command("picture - -o alone {good.options()}", input: good.capture())
    for source in ["in", "-"] {
      write_file("p", "the old picture")
      printed = run_command("picture {source} -o p {good.options()}", input: input)
      expect_plain_answer(good, printed, ["{source}: {message}"])
      expect saved("p") == saved("alone") and printed.stdout == alone.stdout
    }
  })
}

// The track is learned from 31 columns, and a batch has 256.
test "nothing is waited for after a damaged column" with scenarios {
  good = plain.quiet_race(each(1, 2, 29, 30, 31, 32, 255, 256, 257), [], 3)
  (input, message) = good.damaged(each(plain.Flaw.same_counter, :same_time), 0)
  with_tool(() => {
    running = start_command("picture - -o p {good.options()}")
    running.type_bytes(input)
    expect_plain_answer(good, outcome(running), ["-: {message}"])
  })
}

test "the first damage is reported, whichever core meets it" with scenarios {
  (first, source) = (each(1, 255, 256, 700, 1199), each("in", "-"))
  input = encode(List.filled_by(1200, n => {
    is_damaged = n == first or n == first + 300
    Delivered { stamp: stamp_of(if is_damaged { n - 1 } else { n }), rgb: [0, 0, 0] }
  }))

  offset = 18 + 19 * first
  stop = "finish: the picture stops at {(F64(first - 1) / 1000.0).to_fixed(9)}\n"
  with_tool(() => {
    expect run_command("picture - -o alone", input: input[..offset]) == CommandResult {}
    for (size, message) in [
      (
        input.size - 1 + Int(first == 1199),
        "the counter at byte {offset} isn't above the one before",
      ),
      (offset + 18, "the column at byte {offset} is cut short"),
    ] {
      write_file("in", input[..size])
      expect run_command("picture {source} -o p", input: input[..size])
        == CommandResult { exit_code: 3, stderr: "finish: {source}: {message}\n{stop}" }
      expect saved("p") == saved("alone")
    }
  })
}

test "cores that work at once all stop at the damage, in any order" with scenarios {
  (source, good) = (each("in", "-"), plain.quiet_race(each(256, 300), [250, 251, 252], 9))
  (input, message) = good.damaged(:same_counter, 900)
  with_tool(() => {
    write_file("in", input)
    printed = simulate(only: [], () => {
      run_command("picture {source} -o p {good.options()}", input: input)
    })

    expect_plain_answer(good, printed, ["{source}: {message}"])
  })
}

test "damage is reported while the camera is still sending" with scenarios {
  with_tool(() => {
    running = start_command("picture - -o p")
    running.type_bytes(numbered_capture(1, List.filled_by(40, i => u8(min(i, 38)))))
    expect running.wait_for_exit(10s) == 3
  })
}

test "a signal ends any pipe at its whole columns" (
  seed: u32,
  cut: u32,
  is_ctrl_c: Bool,
  ends_camera: Bool,
) with scenarios {
  whole = plain.any_race(seed)
  record_size = 16 + 3 * whole.height
  size = record_size + cut % ((whole.columns.size - 1) * record_size + 1)
  with_tool(() => {
    running = start_command("picture - -o p {whole.options()}")
    running.type_bytes(whole.capture()[..18 + size])
    wait(1s)
    running.signal(if is_ctrl_c { :int } else { :term })
    if ends_camera { running.close_input() }
    expect_plain_answer(whole.first(size / record_size), outcome(running), ["-: interrupted"])
  })
}

// The camera's end is seen first, so the signal comes at each step of storing and saving.
test "a signal that also ended the camera never stops the save" with scenarios {
  (operation, signal, rest) = (each(1..=30), each(SignalKind.int, :term), each("", "cut"))
  race = plain.quiet_race(40, [35, 36, 37], 3)
  with_tool(() => {
    running = start_command("picture - -o p {race.options()}")
    running.type_bytes(race.capture() + rest.bytes)
    wait(1s)
    (printed, signaled) = sim.pause_at_file_operation(
      operation,
      1m,
      () => {
        running.close_input()
        outcome(running)
      },
      _ => running.signal(signal),
    )

    if operation is 1 | 30 { expect (signaled is none) == (operation == 30) }
    if signaled is not none { expect_plain_answer(race, printed, ["-: interrupted"]) }
  })
}

test "a signal before the first whole column is refused, like a capture that ends there"
    with scenarios {
  input = copy drawn_capture("0")[..each(0, 17, 18, 45)]
  with_tool(() => {
    write_file("p", "the old picture")
    running = start_command("picture - -o p")
    running.type_bytes(input)
    wait(1s)
    running.signal(:int)
    expect outcome(running).exit_code == 1
    expect outcome(running) == run_command("picture - -o p", input: input)
    expect saved("p") == "the old picture".bytes
  })
}

test "a slow save outlasts the first Ctrl-C and a TERM, but not a second Ctrl-C" with scenarios {
  second = each(SignalKind.int, :term)
  with_tool(() => {
    write_file("p", "the old picture")
    running = start_command("picture - -o p")
    running.type_bytes(drawn_capture("0".repeat(40)))
    wait(1s)
    _ = sim.pause_at_file_operation(
      1,
      1h,
      () => {
        running.signal(:int)
        running.wait_for_exit(1h)
      },
      _ => {
        expect running.wait_for_exit(10m) is none
        running.signal(second)
        wait(1s)
      },
    )

    expect running.exit_code() == if second is :int { 130 } else { 3 }
    expect (saved("p") == "the old picture".bytes) == (second is :int)
  })
}

test "a signal stops the command if the capture is a regular file" with scenarios {
  (operation, signal) = (each(1..=30), each(SignalKind.int, :term))
  with_tool(() => {
    write_file("in", drawn_capture("0".repeat(40)))
    running = start_command("picture in -o p")
    (printed, _) = sim.pause_at_file_operation(
      operation,
      1m,
      () => outcome(running),
      _ => running.signal(signal),
    )

    expect printed == CommandResult { exit_code: if signal is :int { 130 } else { 143 } }
  })
}

// The file `in` has `first` at the start, and `then` from just before the command's file operation.
fn run_while_changing(command: Str, first: [u8], operation: Int, then: [u8]) -> CommandResult {
  write_file("in", first)
  sim.pause_at_file_operation(
    operation,
    1m,
    () => run_command(command),
    _ => write_file("in", then),
  ).0
}

test "a runner who's added to the file while it's read isn't left out silently" with scenarios {
  race = plain.quiet_race(700, [650, 651, 652], 3)
  (command, early) = ("picture in -o p {race.options()}", race.first(600))
  with_tool(() => {
    mid_read = 16
    printed = run_while_changing(command, early.capture(), mid_read, race.capture())
    expect_plain_answer(early, printed, ["in: still growing"])
  })
}

test "a file's growth is reported at any moment until it has been read" with scenarios {
  (good, flaw) =
    (plain.quiet_race(each(3, 300), [], 3), each(none, some(plain.Flaw.one_byte), :zeros))
  var first = good.capture(), breaks = List<Text>()
  if flaw is some(kind) {
    (damaged, message) = good.damaged(kind, 0)
    (first, breaks) = (damaged, ["in: {message}"])
  }

  (command, grown) = ("picture in -o p {good.options()}", first + [0])
  with_tool(() => {
    // The reading has begun once a file that's made whole and longer isn't read to its new end.
    // It's over once emptying the file makes no difference.
    longer = plain.quiet_race(400, [], 3).capture()
    var operation = 1
    while run_while_changing(command, first, operation, longer).exit_code == 0
        and run_command("times p").stdout.contains(",399,") {
      operation += 1
    }

    (undisturbed, begun) = (run_while_changing(command, first, 1, first), operation)
    expect_plain_answer(good, undisturbed, breaks)
    while run_while_changing(command, first, operation, []) != undisturbed {
      printed = run_while_changing(command, first, operation, grown)
      expect_plain_answer(good, printed, breaks + ["in: still growing"])
      operation += 1
    }

    expect operation > begun
  })
}

test "times lists every x" with scenarios {
  with_tool(() => {
    _ = run_command("picture - -o p --margin 1", input: drawn_capture("0000x4"))
    expect run_command("times p").stdout.lines() == [
      "x,kind,counter,timestamp,seconds,missing",
      "0,column,5,1005000000,0.005000000,",
      "1,gap,,,,1",
      "2,column,3,1003000000,0.003000000,",
      "3,seam,,,,2",
      "4,column,0,1000000000,0.000000000,",
    ]
  })
}

test "a picture whose times are missing or don't fit it is refused" with scenarios {
  with_tool(() => {
    _ = run_command("picture - -o p", input: drawn_capture("004"))
    note = Timetable { gun, slots: [:gap(1)] }.encode()
    for file in [copy saved("p")[..45], png.head(2, 1, :rgb, note), drawn_capture("004"), []] {
      write_file("q", file)
      expect run_command("times q")
        == refused("q: it has no times, so it was edited, is damaged or isn't a finish picture")
    }
  })
}

test "a picture whose times are out of order is refused" with scenarios {
  order = each([1, 3, 2], [3, 1, 2], [1, 2, 2])
  note = Timetable { gun, slots: order.map(n => :column(stamp_of(n))) }.encode()
  with_tool(() => {
    write_file("p", png.head(3, 1, :rgb, note))
    expect run_command("results p -", input: "lane,x,confirmed\n1,1,yes\n2,2,yes\n")
      == refused("p: it has no times, so it was edited, is damaged or isn't a finish picture")
  })
}

test "confirmed marks become times and places" with scenarios {
  with_tool(() => {
    // From the left, the picture shows columns 45, 44, a gap, 42, 41, 40 and 39, a seam and 0.
    _ = run_command("picture - -o p --margin 1", input: drawn_capture("{"0".repeat(40)}444x40"))
    write_file("m", "lane,x,confirmed\n1,1,yes\n2,4,yes\n3,5,yes\n4,4,yes\n5,6,no\n")
    expect run_command("results p m") == CommandResult {
      stdout: """
        place,lane,time,seconds,x
        1,3,0.04,0.040000000,5
        2,2,0.05,0.041000000,4
        2,4,0.05,0.041000000,4
        4,1,0.05,0.044000000,1

        """,
      stderr: "finish: lane 5 isn't confirmed, so it has no time or place\n",
    }

    expect run_command("results p -", input: "lane,x,confirmed\n1,1,yes\n2,2,yes\n")
      == refused("-: lane 2's mark is in a gap, where the camera dropped columns")
    expect run_command("results p -", input: "lane,x,confirmed\n1,1,yes\n2,4.5,yes\n")
      == refused("-: lane 2's mark has no whole number for its x")
    expect run_command("results p -", input: "lane,x,confirmed\n0,1,yes\n")
      == refused("-: lane: must be at least 1, on line 2")
    expect run_command("results p -", input: [0xff]) == refused("-: it isn't UTF-8 text")
  })
}

test "a runner who didn't finish doesn't hold up the others" with scenarios {
  with_tool(() => {
    _ = run_command("picture - -o p", input: drawn_capture("004"))
    expect run_command("results p -", input: "lane,x,confirmed\n1,0,yes\n2,DNF,no\n")
      == CommandResult {
        stdout: "place,lane,time,seconds,x\n1,1,0.01,0.002000000,0\n",
        stderr: "finish: lane 2 isn't confirmed, so it has no time or place\n",
      }
  })
}

test "nothing but a ditto mark in an unconfirmed row changes the results" (x: Text, id: Text)
    with scenarios {
  others = "lane,x,confirmed,picture\n1,0,yes,\n"
  var written: Text = others
  csv.add_exact_row(edit written, ["2", x, "no", id], ',')
  with_tool(() => {
    _ = run_command("picture - -o p", input: drawn_capture("004"))
    blank = run_command("results p -", input: "{others}2,,no,\n")
    expect blank.exit_code == 0
    expect run_command("results p -", input: written)
      == if helpers.looks_dittoed(x) {
        refused_for_quote("-", 3)
      } else if helpers.looks_dittoed(id) {
        refused_for_quote("-", 3 + x.count("\n"))
      } else {
        blank
      }
  })
}

test "suggestions point at each lane's runner, and count once they're confirmed" with scenarios {
  with_tool(() => {
    write_file("in", drawn_capture("{"0".repeat(40)}2222000000444400"))
    for (options, first, second) in [
      ("--lanes 2", "12", "5"),
      ("--lanes 2 --direction left", "3", "10"),
      ("--edges 4,2,0 --direction left", "10", "3"),
      ("--lanes 2 --after 45ms --direction left", "10", "10"),
      ("--lanes 2 --after 1m", "", ""),
    ] {
      suggested = run_command("picture in -o p --margin 1 {options}").stdout
      id = timetable.picture_id(saved("p")) else panic("it has a timetable")
      expect suggested == "lane,x,confirmed,picture\n1,{first},no,{id}\n2,{second},no,{id}\n"
      expect run_command("results p -", input: suggested).stdout == "place,lane,time,seconds,x\n"
    }

    confirmed = run_command("picture in -o p --margin 1 --lanes 2").stdout.replace(",no,", ",yes,")
    expect run_command("results p -", input: confirmed).stdout.lines()[1..]
      == ["1,1,0.04,0.040000000,12", "2,2,0.05,0.050000000,5"]

    // Another margin moves the columns, so the old marks would now give wrong times.
    _ = run_command("picture in -o p --margin 2")
    expect run_command("results p -", input: confirmed)
      == refused("-: lane 1's mark was made for another picture")
  })
}

test "a flash before a long gap isn't taken for the runner after it" with scenarios {
  input = drawn_capture("{"0".repeat(40)}4{"x".repeat(2000)}44440")
  with_tool(() => {
    suggested = run_command("picture - -o p --lanes 1", input: input).stdout
    expect run_command("results p -", input: suggested.replace(",no,", ",yes,")).stdout.lines()[1..]
      == ["1,1,2.05,2.041000000,4"]
  })
}

// The light falls by a quarter from 10 s to 11 s. Lanes 1 and 2 have runners at 12.0 s and 12.1 s.
test "a cloud isn't suggested as a runner" with scenarios {
  var columns = List<Delivered>()
  for ms in 9000..=14_000 by 10 {
    light = 200 - (ms - 10_000).clamp(0, 1000) / 20
    columns.push(Delivered {
      stamp: Stamp { ..stamp_of(ms), counter: u64(ms / 10) },
      rgb: gray(4, row => if row < 2 and 0 <= ms - 12_000 - 100 * row < 50 { 0 } else { light }),
    })
  }

  with_tool(() => {
    printed = run_command("picture - -o p --lanes 4", input: encode(columns))
    expect marks.parse(printed.stdout).map(mark => mark.x) == [none, none, none, none]
    expect printed.exit_code == 0
    expect printed.stderr
      == [1, 2, 3, 4]
        .map(lane => "finish: lane {lane} isn't clear from 10.660000000, so it has no suggestion\n")
        .join("")
  })
}

test "exactly 2 seconds is a runner, and a nanosecond more isn't" with scenarios {
  var columns = lettered_columns("{"zzzzzz ".repeat(6)}AAAAAA AAAAAA AAAAAA zzzAAA zzzzzz")
  times = List.filled_by(6, n => (0x200 + n) << 24)
    + [8_724_179_968, 0x240 << 24, 10_724_179_968, 10_724_179_969, 0x300 << 24]
  for n, edit column in columns { column.stamp.time = u64(times[n]) }
  with_tool(() => {
    expect run_command("picture - -o p --lanes 2", input: encode(columns, gun_time: 0))
      == CommandResult {
        stdout: "lane,x,confirmed,picture\n1,4,no,pf251e836\n2,,no,pf251e836\n",
        stderr: "finish: lane 2 isn't clear from 8.724179968, so it has no suggestion\n",
      }
  })
}

test "a runner before a cloud is suggested, and one after it isn't" with scenarios {
  var columns = lettered_columns(
    "{"zzzzzz ".repeat(9)}AAAzzz AAAzzz AAAzzz zzzzzz"
      + " PPPPPP PPPPPP PPPPPP zzzzzz zzzAAA zzzAAA zzzAAA zzzzzz"
  )
  columns[14].stamp.time = 0x300 << 24
  for n, edit column in columns[15..] { column.stamp.time = u64((0x320 + n) << 24) }
  with_tool(() => {
    expect run_command("picture - -o p --lanes 2", input: encode(columns, gun_time: 0))
      == CommandResult {
        stdout: "lane,x,confirmed,picture\n1,11,no,pd56c0026\n2,,no,pd56c0026\n",
        stderr: "finish: lane 2 isn't clear from 10.150215680, so it has no suggestion\n",
      }
  })
}

// At these rates, a drawn race has things that last less than 2 s, exactly that and more.
test "nothing that lasts over 2 seconds is suggested" (seed: u32, rate: u8) with scenarios {
  periods: [u64; 4] = [100_000_000, 250_000_000, 400_000_001, 1_000_000_000]
  race = plain.any_race(seed).slowed(periods[rate % 4])
  with_tool(() => {
    printed = run_command("picture - -o p {race.options()}", input: race.capture())
    expect_plain_answer(race, printed)
  })
}

test "--all suggests every runner, earliest first and then by lane" with scenarios {
  with_tool(() => {
    write_file("in", distance_capture())
    expect run_command("picture in -o p --lanes 3 --all") == CommandResult {
      stdout: """
        bib,lane,x,confirmed,picture
        ,2,22,no,p7b88e53b
        ,1,20,no,p7b88e53b
        ,1,16,no,p7b88e53b
        ,2,16,no,p7b88e53b
        ,1,8,no,p7b88e53b

        """,
    }

    expect run_command("picture in -o p --lanes 3 --all --after 2m")
      == CommandResult { stdout: "bib,lane,x,confirmed,picture\n" }
  })
}

test "--all goes on after a cloud, even in a capture that breaks off" with scenarios {
  words = """
    AAAzzz AAAzzz AAAzzz zzzzzz zzzzzz zzzzzz AAAzzz AAAzzz AAAzzz AAAAAA AAAAAA zzzAAA zzzzzz
    AAAzzz AAAzzz AAAzzz zzzzzz zzzzzz zzzzzz zzzAAA zzzAAA zzzAAA {"zzzzzz ".repeat(9)}
    """
  var columns = lettered_columns(words, 0x200, 0x10)
  for n, edit column in columns { column.stamp.time += u64((n / 8 * 0x80) << 24) }
  whole = encode(columns, gun_time: 0)
  command = "picture - -o p --edges 0,1,2 --all --after 10s --direction left"
  with_tool(() => {
    expect run_command(command, input: whole[..whole.size - 1]) == CommandResult {
      exit_code: 3,
      stdout: """
        bib,lane,x,confirmed,picture
        ,2,9,no,p56d2e00d
        ,1,13,no,p56d2e00d
        ,2,19,no,p56d2e00d

        """,
      stderr: """
        finish: -: the column at byte 678 is cut short
        finish: the picture stops at 22.817013760
        finish: lane 1 isn't clear from 10.200547328 to 13.421772800

        """,
    }
  })
}

test "--all gives the plain version's suggestions, and never changes the picture" (
  seed: u32,
  rate: u8,
  is_piped: Bool,
) with scenarios {
  periods: [u64; 4] = [1_000_000, 100_000_000, 250_000_000, 400_000_001]
  usual = plain.any_race(seed).slowed(periods[rate % 4])
  (race, source) = (plain.Race { ..usual, suggests_all: true }, if is_piped { "-" } else { "in" })
  with_tool(() => {
    write_file("in", race.capture())
    printed = run_command("picture {source} -o p {race.options()}", input: race.capture())
    expect_plain_answer(race, printed)
    _ = run_command("picture in -o usual {usual.options()}")
    expect saved("p") == saved("usual")
  })
}

test "runners who follow one another are separate, though the picture has no clear column between"
    with scenarios {
  command = "picture - -o p --lanes 1 --threshold 2 --margin 1"
  with_tool(() => {
    expect run_command("{command} --all", input: following_capture([10, 10, 10])) == CommandResult {
      stdout: """
        bib,lane,x,confirmed,picture
        ,1,17,no,p30f960a9
        ,1,11,no,p30f960a9
        ,1,5,no,p30f960a9

        """,
    }

    expect run_command(command, input: following_capture([6, 16]))
      == CommandResult { stdout: "lane,x,confirmed,picture\n1,11,no,pfe2d8bc2\n" }

    // Together, these last over 2 seconds.
    crowd = run_command("{command} --all", input: following_capture([10; 15]))
    expect marks.parse(crowd.stdout).size == 15 and crowd.stderr == ""
  })
}

// How many columns each part of a runner lasts, less its least, and how large their body is.
type Extra = Int where 0 <= it <= 12
data Figure { hand: Extra, body: Extra, foot: Extra, clear: Extra, bulk: Extra, is_in_lane_2: Bool }

test "runners with a clear lane between them are never taken for one" (
  figures: List<Figure>,
  margin: Extra,
) with scenarios {
  var covered = List.filled(2, List<Int>()), torsos = List<(Int, Int)>()
  for figure in figures {
    edit lane = covered[Int(figure.is_in_lane_2)]
    lane.grow_by(figure.hand, 2)
    torsos.push((31 + lane.size, 1 + Int(figure.is_in_lane_2)))
    lane.grow_by(3 + figure.body, 10 + 2 * figure.bulk)
    lane.grow_by(figure.foot, 2)
    lane.grow_by(1 + figure.clear, figure.clear % 2)
  }

  race = plain.covered_race(covered, threshold: 10, margin: 1 + margin / 3)
  with_tool(() => {
    printed = run_command("picture - -o p {race.options()} --all", input: race.capture())
    times = saved_times("p")
    expect printed.exit_code == 0 and printed.stderr == ""
    expect marks.parse(printed.stdout).map(mark => (mark.x, Int(mark.lane)))
      == torsos.sorted()
        .map(((at, lane)) => { (times.slots.find(:column(race.columns[at].stamp)), lane) })
  })
}

test "only a clear lane separates things at a seam, and only kept columns judge them" (
  seed: u32,
  is_piped: Bool,
) with scenarios {
  (race, source) = (plain.faint_race(seed), if is_piped { "-" } else { "in" })
  with_tool(() => {
    write_file("in", race.capture())
    printed = run_command("picture {source} -o p {race.options()}", input: race.capture())
    expect_plain_answer(race, printed)
  })
}

test "--all without lanes is refused before the capture is read" with scenarios {
  with_tool(() => {
    expect outcome(start_command("picture - -o p --all")) == CommandResult {
      exit_code: 2,
      stderr: "finish: --all needs --lanes or --edges (see --help)\n",
    }

    expect read_file_bytes("p") is none
  })
}

const field_list = """
  Name,Bib,Lane,Team,Best
  Runner É,214,1,North,1:55.00
  Runner B,007,1,"Harriers, East",1:55.00
  "Runner ""C\"\"\",31,2,,1:55.00
  Runner D,9,3,North,1:55.00
  Runner E,102,4,South,1:55.00
  Runner F,55,5,South,1:55.00
  Runner G,8,6,North,1:55.00
  Runner H,40,7,,1:55.00
  Runner I,12,8,South,1:55.00

  """

// Runs `results` on the picture of `distance_capture`.
fn field_results(list: Str, given: Str) -> CommandResult {
  _ = run_command("picture - -o p", input: distance_capture())
  write_file("list", list)
  run_command("results p - --start-list list", input: given)
}

test "a whole field is placed by bib, with those who didn't finish after it" with scenarios {
  given = """
    bib,lane,x,confirmed,picture
    102,2,DQ,yes,p7b88e53b
    214,1,20,yes,p7b88e53b
    31,1,16,yes,p7b88e53b
    7,2,16,yes,p7b88e53b
    9,1,8,yes,p7b88e53b
    9,1,24,no,p7b88e53b
    ?,1,999,no,p7b88e53b
    40,1,3,no,p7b88e53b
    8,,dns,yes,p7b88e53b
    55,,DNF,yes,p7b88e53b

    """
  with_tool(() => {
    expect field_results(field_list, given) == CommandResult {
      stdout: """
        place,bib,name,team,time,seconds,x,status
        1,214,Runner É,North,1:51.94,111.937585152,20,
        2,7,Runner B,"Harriers, East",1:52.21,112.206020608,16,
        2,31,"Runner ""C\"\"\",,1:52.21,112.206020608,16,
        4,9,Runner D,North,1:52.75,112.742891520,8,
        ,55,Runner F,South,,,,DNF
        ,102,Runner E,South,,,,DQ
        ,8,Runner G,North,,,,DNS
        ,12,Runner I,South,,,,PENDING
        ,40,Runner H,,,,,PENDING

        """,
      stderr: """
        finish: bib 12 isn't confirmed, so it has no time or place
        finish: bib 40 isn't confirmed, so it has no time or place

        """,
    }
  })
}

test "marks without bibs go by the start list's lanes" with scenarios {
  list = "bib,name,lane\n60, Runner A ,1\n5, Runner B ,2\n18, Runner C ,3\n2, Runner D ,\n"
  with_tool(() => {
    expect field_results(list, "lane,x,confirmed\n1,20,yes\n2,20,yes\n3,Dnf,yes\n4,,no\n")
      == CommandResult {
        stdout: """
          place,bib,name,team,time,seconds,x,status
          1,5,Runner B,,1:51.94,111.937585152,20,
          1,60,Runner A,,1:51.94,111.937585152,20,
          ,18,Runner C,,,,,DNF
          ,2,Runner D,,,,,PENDING

          """,
        stderr: "finish: bib 2 isn't confirmed, so it has no time or place\n",
      }
  })
}

test "one bad confirmed mark refuses the whole field" with scenarios {
  with_tool(() => {
    for (given, message) in [
      (
        "bib,x,confirmed\n214,20,yes\n7,16,yes\n214,DQ,yes\n",
        "bib 214's mark is confirmed more than once, on line 4",
      ),
      (
        "bib,lane,x,confirmed\n214,1,20,yes\n,2,16,yes\n",
        "a mark is confirmed, but has no bib, on line 3",
      ),
      (
        "lane,x,confirmed\n2,22,yes\n1,20,yes\n",
        "lane 1's mark needs a bib, since runners share that lane, on line 3",
      ),
      (
        "bib,x,confirmed,picture\n9,DNS,yes,p0123abcd",
        "bib 9's mark was made for another picture, on line 2",
      ),
      ("bib,x,confirmed\n2,20,yes", "bib 2's mark is for nobody on the start list, on line 2"),
      ("bib,x,confirmed\n9A,20,yes", "bib 9A's mark is for nobody on the start list, on line 2"),
      ("lane,x,confirmed\n9,DQ,yes", "lane 9's mark is for nobody on the start list, on line 2"),
      ("lane,x,confirmed\n2,25,yes", "lane 2's mark (bib 31) is outside the picture, on line 2"),
      ("bib,x,confirmed\n9,PENDING,yes", "bib 9's mark has no whole number for its x, on line 2"),
      ("bib,x\n9,20", "it has no confirmed column"),
    ] {
      expect field_results(field_list, given) == refused("-: {message}")
    }
  })
}

test "a bad start list exits with 1, and an unreadable file with 2" with scenarios {
  given = "bib,x,confirmed\n9,20,yes\n"
  missing = CommandResult { exit_code: 2, stderr: "finish: absent: no such file or folder\n" }
  with_tool(() => {
    expect field_results("bib,name\n31,Runner A\n9,Runner B\n031,Runner C\n", given)
      == refused("list: bib 31 is listed more than once, on line 4")
    expect run_command("results p - --start-list absent", input: given) == missing
    expect run_command("results p absent --start-list list") == missing

    write_file("list", concat(["bib,name\n9,", [0xc9]]))
    expect run_command("results p - --start-list list", input: given)
      == refused("list: it isn't UTF-8 text")
  })
}

test "without a start list, bibs and statuses mean nothing" with scenarios {
  with_tool(() => {
    _ = run_command("picture - -o p", input: distance_capture())
    expect run_command("results p -", input: "bib,lane,x,confirmed\n7,1,20,yes\n9,1,8,yes\n")
      == refused("-: lane 1's mark is confirmed more than once")
    expect run_command("results p -", input: "lane,x,confirmed\n1,DNF,yes\n")
      == refused("-: lane 1's mark has no whole number for its x")
  })
}

test "the first finishers get a Q, by their exact times" with scenarios {
  given = "lane,x,confirmed\n2,386,yes\n5,597,yes\n4,600,yes\n"
  with_heat(() => {
    expect run_command("results p - --qualify 1", input: given) == CommandResult {
      stdout: """
        place,lane,time,seconds,x,qualified
        1,4,9.94,9.936000000,600,Q
        2,5,9.94,9.939000000,597,
        3,2,10.15,10.150000000,386,

        """,
    }

    expect run_command("results p - --qualify 3", input: "lane,x,confirmed\n4,600,no\n")
      == CommandResult {
        stdout: "place,lane,time,seconds,x,qualified\n",
        stderr: "finish: lane 4 isn't confirmed, so it has no time or place\n",
      }

    expect run_command("results p - --qualify 1", input: "lane,x,confirmed\n4,600,yes\n2,445,yes\n")
      == refused("-: lane 2's mark is in a gap, where the camera dropped columns")
  })
}

test "an unconfirmed mark beside a confirmed one is named, unless there's a start list"
    with scenarios {
  given = "lane,x,confirmed\n4,600,no\n4,513,yes\n5,597,yes\n"
  with_heat(() => {
    expect run_command("results p - --qualify 1", input: given) == CommandResult {
      stdout: """
        place,lane,time,seconds,x,qualified
        1,5,9.94,9.939000000,597,Q
        2,4,10.03,10.023000000,513,

        """,
      stderr: "finish: lane 4 also has a mark that isn't confirmed\n",
    }

    write_file("list", "bib,name,lane\n1,A,4\n2,B,5\n")
    listed = run_command("results p - --start-list list", input: given)
    expect listed.exit_code == 0 and listed.stderr == ""
  })
}

type FewLanes = Int where 1 <= it <= 6

test "every lane with an unconfirmed mark is named once, in the order of the lanes' first rows" (
  rows: List<(FewLanes, Bool)>,
) with scenarios {
  var given = "lane,x,confirmed\n", listed = Set<Int>(), placed = Set<Int>(), waiting = Set<Int>()
  for n, (lane, is_confirmed) in rows {
    listed.add(lane)
    if is_confirmed and not placed.has(lane) {
      given.add("{lane},0,yes\n")
      placed.add(lane)
    } else {
      given.add("{lane},{["0", "2", "", "DNF", "99"][n % 5]},no\n")
      waiting.add(lane)
    }
  }

  warnings = listed.keys().filter(lane => waiting.has(lane)).map(lane => if placed.has(lane) {
    "finish: lane {lane} also has a mark that isn't confirmed\n"
  } else {
    "finish: lane {lane} isn't confirmed, so it has no time or place\n"
  })

  with_tool(() => {
    _ = run_command("picture - -o p", input: drawn_capture("004"))
    printed = run_command("results p -", input: given)
    expect printed.exit_code == 0 and printed.stderr == warnings.join("")
  })
}

test "a runner with a status never gets a Q, or uses one up" with scenarios {
  by_bib = "bib,x,confirmed\n8,DQ,yes\n97,597,yes\n230,513,yes\n14,386,yes\n45,DNF,yes\n61,222,no\n"
  by_lane = "lane,x,confirmed\n1,222,yes\n2,DNF,yes\n3,DNS,yes\n4,600,yes\n5,DQ,yes\n6,DNS,yes\n"
  with_heat(() => {
    expect run_command("results p - --start-list heat --qualify 2", input: by_bib)
      == CommandResult {
        stdout: """
          place,bib,name,team,time,seconds,x,status,qualified
          1,97,Runner E,North,9.94,9.939000000,597,,Q
          2,230,Runner C,"Harriers, East",10.03,10.023000000,513,,Q
          3,14,Runner B,,10.15,10.150000000,386,,
          ,45,Runner F,South,,,,DNF,
          ,8,Runner D,South,,,,DQ,
          ,61,Runner A,North,,,,PENDING,

          """,
        stderr: "finish: bib 61 isn't confirmed, so it has no time or place\n",
      }

    expect run_command("results p - --qualify 4 --start-list heat", input: by_lane)
      == CommandResult {
        stdout: """
          place,bib,name,team,time,seconds,x,status,qualified
          1,8,Runner D,South,9.94,9.936000000,600,,Q
          2,61,Runner A,North,10.32,10.314000000,222,,Q
          ,14,Runner B,,,,,DNF,
          ,97,Runner E,North,,,,DQ,
          ,45,Runner F,South,,,,DNS,
          ,230,Runner C,"Harriers, East",,,,DNS,

          """,
      }

    expect run_command("results p - --qualify 1 --start-list heat", input: "{by_bib}2,600,yes\n")
      == refused("-: bib 2's mark is for nobody on the start list, on line 8")
  })
}

test "a tie for the last Q isn't settled by lane or by bib" with scenarios {
  given = "lane,x,confirmed\n4,600,yes\n3,513,yes\n6,513,yes\n1,DNS,no\n"
  with_heat(() => {
    expect run_command("results p - --qualify 2", input: given) == CommandResult {
      stdout: """
        place,lane,time,seconds,x,qualified
        1,4,9.94,9.936000000,600,Q
        2,3,10.03,10.023000000,513,
        2,6,10.03,10.023000000,513,

        """,
      stderr: """
        finish: lane 1 isn't confirmed, so it has no time or place
        finish: lanes 3, 6 tie for the last Q, so none of them has one

        """,
    }

    listed = run_command("results p - --qualify 2 --start-list heat", input: given)
    expect listed.exit_code == 0 and listed.stdout.count(",Q\n") == 1
    expect listed.stderr.ends_with(
      "finish: bibs 45, 230 tie for the last Q, so none of them has one\n"
    )

    roomy = run_command("results p - --qualify 3", input: given)
    expect roomy.stdout.count(",Q\n") == 3 and not roomy.stderr.contains("tie")
  })
}

fn refused_for_quote(name: Str, line: Int) -> CommandResult {
  refused("{name}: a quote looks like a ditto mark, and isn't closed on line {line}")
}

test "ditto marks are refused, and don't swallow a runner" with scenarios {
  dittoed = "lane,x,confirmed,note\n3,513,yes,lean\n5,597,yes,\"\n4,600,yes,\"\n"
  with_heat(() => {
    expect run_command("results p -", input: dittoed) == refused_for_quote("-", 3)
    write_file("m", dittoed)
    expect run_command("results p m --start-list heat") == refused_for_quote("m", 3)

    write_file("list", "bib,name,team,lane\n1,A,North,3\n2,B,\",5\n3,C,\",4\n")
    expect run_command("results p - --start-list list", input: "lane,x,confirmed\n4,600,yes\n")
      == refused_for_quote("list", 3)
  })
}

test "other quoted cells may have several lines, or begin with a comma" with scenarios {
  list = "bib,name,team\n1,A,\"North\nJuniors\"\n2,\"\"\"B\"\"\",\", East\"\n3,C,\"\"\"\"\n"
  given = "bib,x,confirmed,note\n1,597,yes,\"leaned,\nthen fell\"\n2,600,yes,\"\"\n3,DNF,yes,\n"
  with_heat(() => {
    write_file("list", list)
    expect run_command("results p - --start-list list", input: given).stdout.lines()[1..] == [
      `1,2,"""B""",", East",9.94,9.936000000,600,`,
      `2,1,A,"North`,
      `Juniors",9.94,9.939000000,597,`,
      `,3,C,"""",,,,DNF`,
    ]
  })
}

table Piece | text: Str {
  word      | "a"
  space     | " "
  tab       | "\t"
  comma     | ","
  quote     | `""`
  lf        | "\n"
  crlf      | "\r\n"
}

// What's between the quotes of a row's first and last cells.
data Notes { first: List<Piece>, last: List<Piece>, confirmed: marks.Answer }

// Returns a file that serves as marks and as a start list, whose first row is its heading, and the
// line of each cell that has several lines and begins with a comma or a line break.
fn noted_sheet(rows: [Notes]) -> (Text, List<Int>) {
  var text = "", suspect_lines = List<Int>()
  for n, row in rows {
    cells = if n == 0 { "bib,name,lane,x,confirmed" } else { "{n},,{n},0,{row.confirmed.name}" }
    for (pieces, rest) in [(copy row.first, `1",` + "{cells},"), (copy row.last, "2\"\n")] {
      note = pieces.first_items(4).map(piece => piece.text).join("")
      if helpers.looks_dittoed(note) { suspect_lines.push(1 + text.count("\n")) }

      text.add("\"{note}{rest}")
    }
  }

  (text, suspect_lines)
}

test "any quote that may be a ditto mark is refused, and any other loses nobody" (
  heading: Notes,
  rows: List<Notes>,
  has_order_mark: Bool,
) with scenarios {
  (text, suspect_lines) = noted_sheet([heading] + rows)
  (unnoted, _) = noted_sheet(([heading] + rows).map(row => Notes { ..row, first: [], last: [] }))
  with_tool(() => {
    _ = run_command("picture - -o p", input: drawn_capture("004"))
    write_file("noted", if has_order_mark { "\u{feff}{text}" } else { text })
    write_file("bare", unnoted)
    for files in ["noted", "noted --start-list bare", "bare --start-list noted"] {
      usual = run_command("results p {files.replace("noted", "bare")}")
      expect usual.exit_code == 0
      expect run_command("results p {files}")
        == if suspect_lines.first() is some(line) {
          refused_for_quote("noted", line)
        } else {
          usual
        }
    }
  })
}

test "--qualify needs a whole number from 1" with scenarios {
  with_tool(() => {
    _ = run_command("picture - -o p", input: drawn_capture("004"))
    for rest in [" 0", " -1", " 1.5", " two", "=", "", " --start-list list"] {
      printed = run_command("results p - --qualify{rest}", input: "lane,x,confirmed\n1,0,yes\n")
      expect printed.exit_code == 2 and printed.stdout == ""
      expect printed.stderr.lines()[0].contains("--qualify")
    }
  })
}

test "marks for another picture are refused, however the heading is capitalized" with scenarios {
  heading = each("picture", "Picture", "PICTURE")
  with_tool(() => {
    _ = run_command("picture - -o p", input: drawn_capture("004"))
    expect run_command("results p -", input: "lane,x,confirmed,{heading}\n1,0,yes,p0123abcd\n")
      == refused("-: lane 1's mark was made for another picture")
  })
}

test "lanes that don't fit the capture are refused" with scenarios {
  with_tool(() => {
    write_file("in", drawn_capture("004"))
    expect run_command("picture in -o p --lanes 5")
      == refused("--lanes must be from 1 to the capture's height, 4")
    for edges in ["0,5", "0,two,3", "0,two,4", "0,4,2"] {
      expect run_command("picture in -o p --edges {edges}")
        == refused("--edges must be two or more rows from 0 to 4, rising or falling")
    }

    expect run_command("picture in -o p --lanes 1 --edges 0,4").exit_code == 2
  })
}

test "help, and an output that can't be saved" with scenarios {
  with_tool(() => {
    expect run_command("--help").stdout.contains("usage")
    expect run_command("demo -o nowhere/race")
      == CommandResult { exit_code: 2, stderr: "finish: nowhere/race: no such file or folder\n" }
  })
}

test "a tie for the last Q is named in a race of over an hour" with scenarios {
  given = "lane,x,confirmed\n1,3,yes\n2,12,yes\n3,12,yes\n"
  with_green_picture(() => {
    expect run_command("results p - --qualify 2", input: given) == CommandResult {
      stdout: """
        place,lane,time,seconds,x,qualified
        1,1,1:00:03.60,3603.595001856,3,Q
        2,2,1:00:03.77,3603.762774016,12,
        2,3,1:00:03.77,3603.762774016,12,

        """,
      stderr: "finish: lanes 2, 3 tie for the last Q, so none of them has one\n",
    }
  })
}

test "a mark on a seam or before the gun is refused" with scenarios {
  with_green_picture(() => {
    expect run_command("results p -", input: "lane,x,confirmed\n1,3,yes\n2,1,yes\n")
      == refused("-: lane 2's mark is on a seam, where an empty stretch was removed")
    expect run_command("results p - --start-list heat", input: "bib,x,confirmed\n12,0,yes\n")
      == refused("-: bib 12's mark is before the gun, on line 2")
  })
}

test "some loosely written marks pass only with a start list" with scenarios {
  (heading, first, second) = ("lane,x,confirmed,note\n", "1,3,yes,\n", "2,12,yes,\n")
  with_green_picture(() => {
    for (given, message) in [
      (
        "{heading}1,3,yes, \"leaned, late\" \n , , , \n{second}",
        "an unquoted cell contains a quote, on line 2"
          + " (put the whole cell in quotes, and double any quote inside it)",
      ),
      (
        "{heading}{first} , , , \n{second}",
        "lane: is empty, but must be a whole number, on line 3",
      ),
      (
        "{heading}{first},\n{second}",
        "a row has a different number of cells than the header, on line 3",
      ),
      (
        ",\n{heading}{first}{second}",
        "lane: there's no column with this name (no field matches '' or ''), on line 1",
      ),
    ] {
      expect run_command("results p -", input: given) == refused("-: {message}")
      expect run_command("results p - --start-list heat", input: given) == CommandResult {
        stdout: """
          place,bib,name,team,time,seconds,x,status
          1,12,Runner A,,1:00:03.60,3603.595001856,3,
          2,7,Runner B,,1:00:03.77,3603.762774016,12,

          """,
      }
    }
  })
}
