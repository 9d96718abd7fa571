// The marks that `picture` suggests, with `--all` and without.
import server/scenarios { CommandResult, read_file_bytes, run_command, start_command, write_file }
import ../capture { Stamp }
import ../main { with_tool }
import ../plain
import ../samples {
  Delivered, distance_capture, drawn_capture, encode, following_capture, gray, lettered_columns,
  stamp_of,
}
import ../timetable
import ./stage { expect_plain_answer, lanes_and_xs, outcome, refused, saved, saved_times }

test "suggestions point at each lane's runner, and count once they're confirmed" with scenarios {
  with_tool(() => {
    write_file("in", drawn_capture("{"0".repeat(40)}2222000000444400"))
    for (options, first, second) in [
      ("--lanes 2", "12", "5"),
      ("--lanes 2 --direction left", "3", "10"),
      ("--edges 4,2,0 --direction left", "10", "3"),
      ("--lanes 2 --after 45ms --direction left", "10", "10"),
      ("--lanes 2 --after 1m", "", ""),
    ] {
      suggested = run_command("picture in -o p --margin 1 {options}").stdout
      id = timetable.picture_id(saved("p")) else panic("it has a timetable")
      expect suggested == "lane,x,confirmed,picture\n1,{first},no,{id}\n2,{second},no,{id}\n"
      expect run_command("results p -", input: suggested).stdout == "place,lane,time,seconds,x\n"
    }

    confirmed = run_command("picture in -o p --margin 1 --lanes 2").stdout.replace(",no,", ",yes,")
    expect run_command("results p -", input: confirmed).stdout.lines()[1..]
      == ["1,1,0.04,0.040000000,12", "2,2,0.05,0.050000000,5"]

    // Another margin moves the columns, so the old marks would now give wrong times.
    _ = run_command("picture in -o p --margin 2")
    expect run_command("results p -", input: confirmed)
      == refused("-: lane 1's mark was made for another picture")
  })
}

test "lanes that don't fit the capture are refused" with scenarios {
  with_tool(() => {
    write_file("in", drawn_capture("004"))
    expect run_command("picture in -o p --lanes 5")
      == refused("--lanes must be from 1 to the capture's height, 4")
    for edges in ["0,5", "0,two,3", "0,two,4", "0,4,2"] {
      expect run_command("picture in -o p --edges {edges}")
        == refused("--edges must be two or more rows from 0 to 4, rising or falling")
    }

    expect run_command("picture in -o p --lanes 1 --edges 0,4").exit_code == 2
  })
}

test "a flash before a long gap isn't taken for the runner after it" with scenarios {
  input = drawn_capture("{"0".repeat(40)}4{"x".repeat(2000)}44440")
  with_tool(() => {
    suggested = run_command("picture - -o p --lanes 1", input: input).stdout
    expect run_command("results p -", input: suggested.replace(",no,", ",yes,")).stdout.lines()[1..]
      == ["1,1,2.05,2.041000000,4"]
  })
}

// The light falls by a quarter from 10 s to 11 s. Lanes 1 and 2 have runners at 12.0 s and 12.1 s.
test "a cloud isn't suggested as a runner" with scenarios {
  var columns = List<Delivered>()
  for ms in 9000..=14_000 by 10 {
    light = 200 - (ms - 10_000).clamp(0, 1000) / 20
    columns.push(Delivered {
      stamp: Stamp { ..stamp_of(ms), counter: u64(ms / 10) },
      rgb: gray(4, row => if row < 2 and 0 <= ms - 12_000 - 100 * row < 50 { 0 } else { light }),
    })
  }

  with_tool(() => {
    printed = run_command("picture - -o p --lanes 4", input: encode(columns))
    expect lanes_and_xs(printed.stdout) == [(1, none), (2, none), (3, none), (4, none)]
    expect printed.exit_code == 0
    expect printed.stderr
      == [1, 2, 3, 4]
        .map(lane => "finish: lane {lane} isn't clear from 10.660000000, so it has no suggestion\n")
        .join("")
  })
}

test "exactly 2 seconds is a runner, and a nanosecond more isn't" with scenarios {
  var columns = lettered_columns("{"zzzzzz ".repeat(6)}AAAAAA AAAAAA AAAAAA zzzAAA zzzzzz")
  times = List.filled_by(6, n => (0x200 + n) << 24)
    + [8_724_179_968, 0x240 << 24, 10_724_179_968, 10_724_179_969, 0x300 << 24]
  for n, edit column in columns { column.stamp.time = u64(times[n]) }
  with_tool(() => {
    expect run_command("picture - -o p --lanes 2", input: encode(columns, gun_time: 0))
      == CommandResult {
        stdout: "lane,x,confirmed,picture\n1,4,no,pf251e836\n2,,no,pf251e836\n",
        stderr: "finish: lane 2 isn't clear from 8.724179968, so it has no suggestion\n",
      }
  })
}

test "a runner before a cloud is suggested, and one after it isn't" with scenarios {
  var columns = lettered_columns(
    "{"zzzzzz ".repeat(9)}AAAzzz AAAzzz AAAzzz zzzzzz"
      + " PPPPPP PPPPPP PPPPPP zzzzzz zzzAAA zzzAAA zzzAAA zzzzzz"
  )
  columns[14].stamp.time = 0x300 << 24
  for n, edit column in columns[15..] { column.stamp.time = u64((0x320 + n) << 24) }
  with_tool(() => {
    expect run_command("picture - -o p --lanes 2", input: encode(columns, gun_time: 0))
      == CommandResult {
        stdout: "lane,x,confirmed,picture\n1,11,no,pd56c0026\n2,,no,pd56c0026\n",
        stderr: "finish: lane 2 isn't clear from 10.150215680, so it has no suggestion\n",
      }
  })
}

// At these rates, a drawn race has things that last less than 2 s, exactly that and more.
test "nothing that lasts over 2 seconds is suggested" (seed: u32, rate: u8) with scenarios {
  periods: [u64; 4] = [100_000_000, 250_000_000, 400_000_001, 1_000_000_000]
  race = plain.any_race(seed).slowed(periods[rate % 4])
  with_tool(() => {
    printed = run_command("picture - -o p {race.options()}", input: race.capture())
    expect_plain_answer(race, printed)
  })
}

test "--all suggests every runner, earliest first and then by lane" with scenarios {
  with_tool(() => {
    write_file("in", distance_capture())
    expect run_command("picture in -o p --lanes 3 --all") == CommandResult {
      stdout: """
        bib,lane,x,confirmed,picture
        ,2,22,no,p7b88e53b
        ,1,20,no,p7b88e53b
        ,1,16,no,p7b88e53b
        ,2,16,no,p7b88e53b
        ,1,8,no,p7b88e53b

        """,
    }

    expect run_command("picture in -o p --lanes 3 --all --after 2m")
      == CommandResult { stdout: "bib,lane,x,confirmed,picture\n" }
  })
}

test "--all goes on after a cloud, even in a capture that breaks off" with scenarios {
  words = """
    AAAzzz AAAzzz AAAzzz zzzzzz zzzzzz zzzzzz AAAzzz AAAzzz AAAzzz AAAAAA AAAAAA zzzAAA zzzzzz
    AAAzzz AAAzzz AAAzzz zzzzzz zzzzzz zzzzzz zzzAAA zzzAAA zzzAAA {"zzzzzz ".repeat(9)}
    """
  var columns = lettered_columns(words, 0x200, 0x10)
  for n, edit column in columns { column.stamp.time += u64((n / 8 * 0x80) << 24) }
  whole = encode(columns, gun_time: 0)
  command = "picture - -o p --edges 0,1,2 --all --after 10s --direction left"
  with_tool(() => {
    expect run_command(command, input: whole[..whole.size - 1]) == CommandResult {
      exit_code: 3,
      stdout: """
        bib,lane,x,confirmed,picture
        ,2,9,no,p56d2e00d
        ,1,13,no,p56d2e00d
        ,2,19,no,p56d2e00d

        """,
      stderr: """
        finish: -: the column at byte 678 is cut short
        finish: the picture stops at 22.817013760
        finish: lane 1 isn't clear from 10.200547328 to 13.421772800

        """,
    }
  })
}

test "--all gives the plain version's suggestions, and never changes the picture" (
  seed: u32,
  rate: u8,
  is_piped: Bool,
) with scenarios {
  periods: [u64; 4] = [1_000_000, 100_000_000, 250_000_000, 400_000_001]
  usual = plain.any_race(seed).slowed(periods[rate % 4])
  (race, source) = (plain.Race { ..usual, suggests_all: true }, if is_piped { "-" } else { "in" })
  with_tool(() => {
    write_file("in", race.capture())
    printed = run_command("picture {source} -o p {race.options()}", input: race.capture())
    expect_plain_answer(race, printed)
    _ = run_command("picture in -o usual {usual.options()}")
    expect saved("p") == saved("usual")
  })
}

test "--all without lanes is refused before the capture is read" with scenarios {
  with_tool(() => {
    expect outcome(start_command("picture - -o p --all")) == CommandResult {
      exit_code: 2,
      stderr: "finish: --all needs --lanes or --edges (see --help)\n",
    }

    expect read_file_bytes("p") is none
  })
}

test "runners who follow one another are separate, though the picture has no clear column between"
    with scenarios {
  command = "picture - -o p --lanes 1 --threshold 2 --margin 1"
  with_tool(() => {
    expect run_command("{command} --all", input: following_capture([10, 10, 10])) == CommandResult {
      stdout: """
        bib,lane,x,confirmed,picture
        ,1,17,no,p30f960a9
        ,1,11,no,p30f960a9
        ,1,5,no,p30f960a9

        """,
    }

    expect run_command(command, input: following_capture([6, 16]))
      == CommandResult { stdout: "lane,x,confirmed,picture\n1,11,no,pfe2d8bc2\n" }

    // Together, these last over 2 seconds.
    crowd = run_command("{command} --all", input: following_capture([10; 15]))
    expect lanes_and_xs(crowd.stdout).size == 15 and crowd.stderr == ""
  })
}

// How many columns each part of a runner lasts, less its least, and how large their body is.
type Extra = Int where 0 <= it <= 12

data Figure { hand: Extra, body: Extra, foot: Extra, clear: Extra, bulk: Extra, is_in_lane_2: Bool }

test "runners with a clear lane between them are never taken for one" (
  figures: List<Figure>,
  margin: Extra,
) with scenarios {
  var covered = List.filled(2, List<Int>()), torsos = List<(Int, Int)>()
  for figure in figures {
    edit lane = covered[Int(figure.is_in_lane_2)]
    lane.grow_by(figure.hand, 2)
    torsos.push((31 + lane.size, 1 + Int(figure.is_in_lane_2)))
    lane.grow_by(3 + figure.body, 10 + 2 * figure.bulk)
    lane.grow_by(figure.foot, 2)
    lane.grow_by(1 + figure.clear, figure.clear % 2)
  }

  race = plain.covered_race(covered, threshold: 10, margin: 1 + margin / 3)
  with_tool(() => {
    printed = run_command("picture - -o p {race.options()} --all", input: race.capture())
    times = saved_times("p")
    expect printed.exit_code == 0 and printed.stderr == ""
    expect lanes_and_xs(printed.stdout) == torsos.sorted()
      .map(((at, lane)) => { (lane, times.slots.find(:column(race.columns[at].stamp))) })
  })
}

test "only a clear lane separates things at a seam, and only kept columns judge them" (
  seed: u32,
  is_piped: Bool,
) with scenarios {
  (race, source) = (plain.faint_race(seed), if is_piped { "-" } else { "in" })
  with_tool(() => {
    write_file("in", race.capture())
    printed = run_command("picture {source} -o p {race.options()}", input: race.capture())
    expect_plain_answer(race, printed)
  })
}
