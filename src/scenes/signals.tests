// What Ctrl-C and TERM do to `picture`. test/live.py sends real ones.
import sim
import unix { SignalKind }
import server/scenarios { CommandResult, run_command, start_command, wait, write_file }
import ../main { with_tool }
import ../plain
import ../samples { drawn_capture }
import ./stage { expect_plain_answer, outcome, saved }

test "a signal ends any pipe at its whole columns" (
  seed: u32,
  cut: u32,
  is_ctrl_c: Bool,
  ends_camera: Bool,
) with scenarios {
  whole = plain.any_race(seed)
  record_size = 16 + 3 * whole.height
  size = record_size + cut % ((whole.columns.size - 1) * record_size + 1)
  with_tool(() => {
    running = start_command("picture - -o p {whole.options()}")
    running.type_bytes(whole.capture()[..18 + size])
    wait(1s)
    running.signal(if is_ctrl_c { :int } else { :term })
    if ends_camera { running.close_input() }
    expect_plain_answer(whole.first(size / record_size), outcome(running), ["-: interrupted"])
  })
}

test "a signal before the first whole column is refused, like a capture that ends there"
    with scenarios {
  input = copy drawn_capture("0")[..each(0, 17, 18, 45)]
  with_tool(() => {
    write_file("p", "the old picture")
    running = start_command("picture - -o p")
    running.type_bytes(input)
    wait(1s)
    running.signal(:int)
    expect outcome(running).exit_code == 1
    expect outcome(running) == run_command("picture - -o p", input: input)
    expect saved("p") == "the old picture".bytes
  })
}

// The camera's end is seen first, so the signal comes at each step of storing and saving.
test "a signal that also ended the camera never stops the save" with scenarios {
  (operation, signal, rest) = (each(1..=30), each(SignalKind.int, :term), each("", "cut"))
  race = plain.quiet_race(40, [35, 36, 37], 3)
  with_tool(() => {
    running = start_command("picture - -o p {race.options()}")
    running.type_bytes(race.capture() + rest.bytes)
    wait(1s)
    (printed, signaled) = sim.pause_at_file_operation(
      operation,
      1m,
      () => {
        running.close_input()
        outcome(running)
      },
      _ => running.signal(signal),
    )

    if operation is 1 | 30 { expect (signaled is none) == (operation == 30) }
    if signaled is not none { expect_plain_answer(race, printed, ["-: interrupted"]) }
  })
}

test "a slow save outlasts the first Ctrl-C and a TERM, but not a second Ctrl-C" with scenarios {
  second = each(SignalKind.int, :term)
  with_tool(() => {
    write_file("p", "the old picture")
    running = start_command("picture - -o p")
    running.type_bytes(drawn_capture("0".repeat(40)))
    wait(1s)
    _ = sim.pause_at_file_operation(
      1,
      1h,
      () => {
        running.signal(:int)
        running.wait_for_exit(1h)
      },
      _ => {
        expect running.wait_for_exit(10m) is none
        running.signal(second)
        wait(1s)
      },
    )

    expect running.exit_code() == if second is :int { 130 } else { 3 }
    expect (saved("p") == "the old picture".bytes) == (second is :int)
  })
}

test "a signal stops the command if the capture is a regular file" with scenarios {
  (operation, signal) = (each(1..=30), each(SignalKind.int, :term))
  with_tool(() => {
    write_file("in", drawn_capture("0".repeat(40)))
    running = start_command("picture in -o p")
    (printed, _) = sim.pause_at_file_operation(
      operation,
      1m,
      () => outcome(running),
      _ => running.signal(signal),
    )

    expect printed == CommandResult { exit_code: if signal is :int { 130 } else { 143 } }
  })
}
