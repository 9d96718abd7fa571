// Saving a picture whole or not at all, and reporting a bad `-o` early.
import server/scenarios {
  CommandResult, check_all_or_nothing, main_host, read_file_bytes, run_command, start_command,
  write_file,
}
import ../capture
import ../main { with_tool }
import ../plain
import ../samples { drawn_capture, numbered_capture }
import ./stage { expect_plain_answer, saved }

test "whatever fails, the picture is the old one or the new one" with scenarios {
  (source, input) = (each("in", "-"), numbered_capture(2, [1, 2]))
  with_tool(() => {
    write_file("in", input)
    write_file("p", "the old picture")
    check_all_or_nothing("picture {source} -o p", input: input)
  })
}

test "a disk only needs room for the picture itself" with scenarios {
  (color, spare) = (each("", "--color red"), each(-1, 0, 20_000, 60_000))
  with_tool(() => {
    write_file("in", numbered_capture(100, List.filled_by(255, i => u8(i))))
    expect run_command("picture in -o roomy --threshold 0 {color}") == CommandResult {}
    room = saved("roomy").size + spare
    main_host().edit_disk(disk => { disk.free_bytes = room })
    ended = run_command("picture in -o p --threshold 0 {color}")
    if spare < 0 {
      expect ended == CommandResult { exit_code: 2, stderr: "finish: p: the disk is full\n" }
      expect read_file_bytes("p") is none
    } else {
      expect ended == CommandResult {} and saved("p") == saved("roomy")
    }
  })
}

test "a picture can be thrown away, but not saved in a missing folder" with scenarios {
  with_tool(() => {
    race = plain.any_race(1)
    write_file("in", race.capture())
    printed = run_command("picture in -o p {race.options()}")
    expect_plain_answer(race, printed)
    expect run_command("picture in -o /dev/null {race.options()}") == printed
    expect run_command("picture in -o nowhere/p")
      == CommandResult { exit_code: 2, stderr: "finish: nowhere/p: no such file or folder\n" }
  })
}

test "a missing folder is reported while the camera is still sending" with scenarios {
  with_tool(() => {
    running = start_command("picture - -o nowhere/p")
    running.type_bytes(drawn_capture("0".repeat(40)))
    expect running.wait_for_exit(10s) == 2
    expect running.stderr() == "finish: nowhere/p: no such file or folder\n"
  })
}

// A live race can't be sent again.
test "a command that can't work says so before the first column" with scenarios {
  out = each("new", "old", "/dev/null", "nowhere/p", "old/p", "folder", "denied", "/dev/tty")
  options = each("", "--lanes 4", "--lanes 5", "--edges 0,5", "--lanes 1 --edges 0,4")
  (command, input) = ("picture - -o {out} {options}", drawn_capture("004"))
  with_tool(() => {
    for name in ["old", "folder/other", "/dev/tty"] { write_file(name, "as it was") }
    main_host().edit_disk(disk => { disk.denied = ["denied"] })

    running = start_command(command)
    running.type_bytes(input[..capture.header_size])
    early_exit = running.wait_for_exit(10s)
    expect read_file_bytes("new") is none and saved("old") == "as it was".bytes

    whole = run_command(command, input: input)
    expect early_exit == if whole.exit_code == 0 { none } else { whole.exit_code }
    expect running.stderr() == whole.stderr
  })
}
