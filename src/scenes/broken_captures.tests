// Captures that are damaged, or that grow while they're read.
import sim
import server/scenarios { CommandResult, read_file_bytes, run_command, start_command, write_file }
import ../capture { Stamp }
import ../main { with_tool }
import ../plain
import ../samples { Delivered, encode, lettered_columns, numbered_capture, stamp_of }
import ./stage { expect_plain_answer, outcome, refused, saved }

test "a capture with no whole column is refused, and no picture is saved" with scenarios {
  with_tool(() => {
    whole = numbered_capture(2, [1, 2])
    for (input, message) in [
      (copy whole[..5], "it isn't a capture"),
      (copy whole[..18], "it has no columns"),
      (copy whole[..39], "the column at byte 18 is cut short"),
    ] {
      write_file("in", input)
      expect run_command("picture in -o p") == refused("in: {message}")
    }

    expect read_file_bytes("p") is none
  })
}

test "one good column makes a picture, and less than one doesn't" with scenarios {
  columns = [(1, 0x250), (5, 0x250), (6, 0x251)].map(((counter, tick)) => {
    Delivered { stamp: Stamp { counter: u64(counter), time: u64(tick << 24) }, rgb: "zzzzzz".bytes }
  })

  input = encode(columns, gun_time: 0)
  with_tool(() => {
    expect run_command("picture - -o p --lanes 2", input: input[..39])
      == refused("-: the column at byte 18 is cut short")
    expect run_command("picture - -o p --lanes 2", input: input) == CommandResult {
      exit_code: 3,
      stdout: "lane,x,confirmed,picture\n1,,no,pca7ef4b0\n2,,no,pca7ef4b0\n",
      stderr: """
        finish: -: the timestamp at byte 40 isn't after the one before
        finish: the picture stops at 9.932111872

        """,
    }
  })
}

test "a race whose last byte is missing still gets its results" with scenarios {
  whole = encode(
    lettered_columns("{"zzzzzz ".repeat(5)}zzzAAA AAAAAA AAAAAA AAAzzz zzzzzz zzzzzz"),
    gun_time: 0,
  )
  with_tool(() => {
    printed = run_command("picture - -o p --lanes 2", input: whole[..whole.size - 1])
    expect printed == CommandResult {
      exit_code: 3,
      stdout: "lane,x,confirmed,picture\n1,3,no,pae12bbbb\n2,4,no,pae12bbbb\n",
      stderr: """
        finish: -: the column at byte 238 is cut short
        finish: the picture stops at 10.083106816

        """,
    }

    expect run_command("results p -", input: printed.stdout.replace(",no,", ",yes,"))
      == CommandResult {
        stdout: "place,lane,time,seconds,x\n1,2,10.02,10.015997952,4\n2,1,10.04,10.032775168,3\n",
      }
  })
}

test "the track isn't learned from what follows a repeated counter" with scenarios {
  var columns =
    lettered_columns("{"zzzzzz ".repeat(4)}{"AAAzzz ".repeat(3)}zzzzzz {"AAAAAA ".repeat(12)}")
  for edit column in columns[8..] { column.stamp.counter -= 1 }
  with_tool(() => {
    write_file("in", encode(columns, gun_time: 0))
    expect run_command("picture in -o p --lanes 2") == CommandResult {
      exit_code: 3,
      stdout: "lane,x,confirmed,picture\n1,3,no,pd0500e5d\n2,,no,pd0500e5d\n",
      stderr: """
        finish: in: the counter at byte 194 isn't above the one before
        finish: the picture stops at 10.049552384

        """,
    }

    expect run_command("times p").stdout.lines() == [
      "x,kind,counter,timestamp,seconds,missing",
      "0,column,8,10049552384,10.049552384,",
      "1,column,7,10032775168,10.032775168,",
      "2,column,6,10015997952,10.015997952,",
      "3,column,5,9999220736,9.999220736,",
      "4,column,4,9982443520,9.982443520,",
      "5,column,3,9965666304,9.965666304,",
      "6,column,2,9948889088,9.948889088,",
      "7,column,1,9932111872,9.932111872,",
    ]
  })
}

test "any damaged capture gives just what its good columns give" (
  seed: u32,
  cut: u16,
  flaw: plain.Flaw,
) with scenarios {
  whole = plain.any_race(seed)
  good = whole.first(1 + cut % whole.columns.size)
  (input, message) = good.damaged(flaw, whole.columns.size - good.columns.size)
  with_tool(() => {
    write_file("in", input)
    alone = run_command("picture - -o alone {good.options()}", input: good.capture())
    for source in ["in", "-"] {
      write_file("p", "the old picture")
      printed = run_command("picture {source} -o p {good.options()}", input: input)
      expect_plain_answer(good, printed, ["{source}: {message}"])
      expect saved("p") == saved("alone") and printed.stdout == alone.stdout
    }
  })
}

// The track is learned from 31 columns, and a batch has 256.
test "nothing is waited for after a damaged column" with scenarios {
  good = plain.quiet_race(each(1, 2, 29, 30, 31, 32, 255, 256, 257), [], 3)
  (input, message) = good.damaged(each(plain.Flaw.same_counter, :same_time), 0)
  with_tool(() => {
    running = start_command("picture - -o p {good.options()}")
    running.type_bytes(input)
    expect_plain_answer(good, outcome(running), ["-: {message}"])
  })
}

test "damage is reported while the camera is still sending" with scenarios {
  with_tool(() => {
    running = start_command("picture - -o p")
    running.type_bytes(numbered_capture(1, List.filled_by(40, i => u8(min(i, 38)))))
    expect running.wait_for_exit(10s) == 3
  })
}

test "the first damage is reported, whichever core meets it" with scenarios {
  (first, source) = (each(1, 255, 256, 700, 1199), each("in", "-"))
  input = encode(List.filled_by(1200, n => {
    is_damaged = n == first or n == first + 300
    Delivered { stamp: stamp_of(if is_damaged { n - 1 } else { n }), rgb: [0, 0, 0] }
  }))

  offset = 18 + 19 * first
  stop = "finish: the picture stops at {(F64(first - 1) / 1000.0).to_fixed(9)}\n"
  with_tool(() => {
    expect run_command("picture - -o alone", input: input[..offset]) == CommandResult {}
    for (size, message) in [
      (
        input.size - 1 + Int(first == 1199),
        "the counter at byte {offset} isn't above the one before",
      ),
      (offset + 18, "the column at byte {offset} is cut short"),
    ] {
      write_file("in", input[..size])
      expect run_command("picture {source} -o p", input: input[..size])
        == CommandResult { exit_code: 3, stderr: "finish: {source}: {message}\n{stop}" }
      expect saved("p") == saved("alone")
    }
  })
}

test "cores that work at once all stop at the damage, in any order" with scenarios {
  (source, good) = (each("in", "-"), plain.quiet_race(each(256, 300), [250, 251, 252], 9))
  (input, message) = good.damaged(:same_counter, 900)
  with_tool(() => {
    write_file("in", input)
    printed = simulate(only: [], () => {
      run_command("picture {source} -o p {good.options()}", input: input)
    })

    expect_plain_answer(good, printed, ["{source}: {message}"])
  })
}

// The file `in` has `first` at the start, and `then` from just before the command's file operation.
fn run_while_changing(command: Str, first: [u8], operation: Int, then: [u8]) -> CommandResult {
  write_file("in", first)
  sim.pause_at_file_operation(
    operation,
    1m,
    () => run_command(command),
    _ => write_file("in", then),
  ).0
}

test "a runner who's added to the file while it's read isn't left out silently" with scenarios {
  race = plain.quiet_race(700, [650, 651, 652], 3)
  (command, early) = ("picture in -o p {race.options()}", race.first(600))
  with_tool(() => {
    mid_read = 16
    printed = run_while_changing(command, early.capture(), mid_read, race.capture())
    expect_plain_answer(early, printed, ["in: still growing"])
  })
}

test "a file's growth is reported at any moment until it has been read" with scenarios {
  (good, flaw) =
    (plain.quiet_race(each(3, 300), [], 3), each(none, some(plain.Flaw.one_byte), :zeros))
  var first = good.capture(), breaks = List<Text>()
  if flaw is some(kind) {
    (damaged, message) = good.damaged(kind, 0)
    (first, breaks) = (damaged, ["in: {message}"])
  }

  (command, grown) = ("picture in -o p {good.options()}", first + [0])
  with_tool(() => {
    // The reading has begun once a file that's made whole and longer isn't read to its new end.
    // It's over once emptying the file makes no difference.
    longer = plain.quiet_race(400, [], 3).capture()
    var operation = 1
    while run_while_changing(command, first, operation, longer).exit_code == 0
        and run_command("times p").stdout.contains(",399,") {
      operation += 1
    }

    (undisturbed, begun) = (run_while_changing(command, first, 1, first), operation)
    expect_plain_answer(good, undisturbed, breaks)
    while run_while_changing(command, first, operation, []) != undisturbed {
      printed = run_while_changing(command, first, operation, grown)
      expect_plain_answer(good, printed, breaks + ["in: still growing"])
      operation += 1
    }

    expect operation > begun
  })
}
