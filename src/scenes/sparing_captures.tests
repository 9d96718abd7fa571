// A picture never replaces a capture. test/overwrite.py tries the ways that take real files.
import file_details
import sim
import server/scenarios { CommandResult, main_host, run_command, start_command, wait, write_file }
import ../helpers
import ../main { with_tool }
import ../samples { drawn_capture, following_capture, numbered_capture }
import ./stage { outcome, refused, saved }

test "a picture doesn't replace its own capture, however -o spells the name" with scenarios {
  with_tool(() => {
    write_file("in", numbered_capture(2, [1, 2])[..39])
    expect run_command("picture in -o ./in") == refused("the picture would overwrite the capture")
  })
}

test "a picture doesn't replace another race's capture" with scenarios {
  with_tool(() => {
    write_file("race.cap", following_capture([10, 10, 10]))
    write_file("old.cap", following_capture([6, 16]))
    expect run_command("picture race.cap -o old.cap --lanes 1 --threshold 2 --margin 1")
      == refused("the picture would overwrite the capture")
    expect saved("old.cap") == following_capture([6, 16])
  })
}

test "just a file that begins as a capture does is spared, before anything is read" (
  magic_size: u8,
  rest: List<u8>,
) with scenarios {
  before = concat(["FINISH01".first_bytes(magic_size % 12), rest])
  with_tool(() => {
    write_file("p", before)
    if before.starts_with("FINISH01") {
      expect outcome(start_command("picture - -o p"))
        == refused("the picture would overwrite the capture")
      expect saved("p") == before
    } else {
      expect run_command("picture - -o p", input: drawn_capture("004")) == CommandResult {}
      expect helpers.decode_png(saved("p")).width == 3
    }
  })
}

test "a file that can't be read may be a capture, so a picture doesn't replace it" with scenarios {
  with_tool(() => {
    write_file("p", "as it was")
    main_host().run_function(() => file_details.chmod("p", 0o200))  // It could still be replaced.
    expect outcome(start_command("picture - -o p"))
      == CommandResult { exit_code: 2, stderr: "finish: ./p: access is denied\n" }
    expect saved("p") == "as it was".bytes
  })
}

test "a copy that starts empty is spared, however the capture ends" with scenarios {
  (zero_count, is_interrupted) = (each(0, 3, 28), each(false, true))
  input = drawn_capture("{"0".repeat(40)}444") + List.filled(zero_count, u8(0))
  with_tool(() => {
    write_file("p", "")
    running = start_command("picture - -o p --lanes 1")
    wait(1s)
    write_file("p", input)
    running.type_bytes(input)
    wait(1s)
    if is_interrupted { running.signal(:int) } else { running.close_input() }
    expect outcome(running) == refused("the picture would overwrite the capture")
    expect saved("p") == input
  })
}

test "a capture is spared if it turns up at any step before the picture takes its name"
    with scenarios {
  (command, input) = ("picture {each("in", "-")} -o p --lanes 1", drawn_capture("004"))
  with_tool(() => {
    write_file("in", input)
    var steps = ""
    loop {
      write_file("p", "")
      (printed, paused) = sim.pause_at_file_operation(
        steps.size + 1,
        1m,
        () => run_command(command, input: input),
        _ => write_file("p", input),
      )

      if paused is none { break }
      is_refused = printed == refused("the picture would overwrite the capture")
      steps.add(if saved("p") != input { "L" } else if is_refused { "r" } else { "s" })
    }

    // It's refused (r) until the picture is saved (s). Only the rename itself can lose it (L).
    expect steps == "{"r".repeat(steps.count("r"))}L{"s".repeat(steps.count("s"))}"
  })
}
