// `results` without a start list: which marks count, and which are refused or warned of.
import server/scenarios { CommandResult, run_command, write_file }
import ../main { with_tool }
import ../samples { distance_capture, drawn_capture, gun }
import ./stage { refused, with_green_picture, with_heat }

test "confirmed marks become times and places" with scenarios {
  with_tool(() => {
    // From the left, the picture shows columns 45, 44, a gap, 42, 41, 40 and 39, a seam and 0.
    _ = run_command("picture - -o p --margin 1", input: drawn_capture("{"0".repeat(40)}444x40"))
    write_file("m", "lane,x,confirmed\n1,1,yes\n2,4,yes\n3,5,yes\n4,4,yes\n5,6,no\n")
    expect run_command("results p m") == CommandResult {
      stdout: """
        place,lane,time,seconds,x
        1,3,0.04,0.040000000,5
        2,2,0.05,0.041000000,4
        2,4,0.05,0.041000000,4
        4,1,0.05,0.044000000,1

        """,
      stderr: "finish: lane 5 isn't confirmed, so it has no time or place\n",
    }

    expect run_command("results p -", input: "lane,x,confirmed\n1,1,yes\n2,2,yes\n")
      == refused("-: lane 2's mark is in a gap, where the camera dropped columns")
    expect run_command("results p -", input: "lane,x,confirmed\n1,1,yes\n2,4.5,yes\n")
      == refused("-: lane 2's mark has no whole number for its x")
    expect run_command("results p -", input: "lane,x,confirmed\n0,1,yes\n")
      == refused("-: lane: must be at least 1, on line 2")
    expect run_command("results p -", input: [0xff]) == refused("-: it isn't UTF-8 text")
  })
}

test "a mark on a seam or before the gun is refused" with scenarios {
  with_green_picture(() => {
    expect run_command("results p -", input: "lane,x,confirmed\n1,3,yes\n2,1,yes\n")
      == refused("-: lane 2's mark is on a seam, where an empty stretch was removed")
    expect run_command("results p - --start-list heat", input: "bib,x,confirmed\n12,0,yes\n")
      == refused("-: bib 12's mark is before the gun, on line 2")
  })
}

test "marks for another picture are refused, however the heading is capitalized" with scenarios {
  heading = each("picture", "Picture", "PICTURE")
  with_tool(() => {
    _ = run_command("picture - -o p", input: drawn_capture("004"))
    expect run_command("results p -", input: "lane,x,confirmed,{heading}\n1,0,yes,p0123abcd\n")
      == refused("-: lane 1's mark was made for another picture")
  })
}

test "without a start list, bibs and statuses mean nothing" with scenarios {
  with_tool(() => {
    _ = run_command("picture - -o p", input: distance_capture())
    expect run_command("results p -", input: "bib,lane,x,confirmed\n7,1,20,yes\n9,1,8,yes\n")
      == refused("-: lane 1's mark is confirmed more than once")
    expect run_command("results p -", input: "lane,x,confirmed\n1,DNF,yes\n")
      == refused("-: lane 1's mark has no whole number for its x")
  })
}

test "a runner who didn't finish doesn't hold up the others" with scenarios {
  with_tool(() => {
    _ = run_command("picture - -o p", input: drawn_capture("004"))
    expect run_command("results p -", input: "lane,x,confirmed\n1,0,yes\n2,DNF,no\n")
      == CommandResult {
        stdout: "place,lane,time,seconds,x\n1,1,0.01,0.002000000,0\n",
        stderr: "finish: lane 2 isn't confirmed, so it has no time or place\n",
      }
  })
}

test "an unconfirmed mark beside a confirmed one is named, unless there's a start list"
    with scenarios {
  given = "lane,x,confirmed\n4,600,no\n4,513,yes\n5,597,yes\n"
  with_heat(() => {
    expect run_command("results p - --qualify 1", input: given) == CommandResult {
      stdout: """
        place,lane,time,seconds,x,qualified
        1,5,9.94,9.939000000,597,Q
        2,4,10.03,10.023000000,513,

        """,
      stderr: "finish: lane 4 also has a mark that isn't confirmed\n",
    }

    write_file("list", "bib,name,lane\n1,A,4\n2,B,5\n")
    listed = run_command("results p - --start-list list", input: given)
    expect listed.exit_code == 0 and listed.stderr == ""
  })
}

type FewLanes = Int where 1 <= it <= 6

test "every lane with an unconfirmed mark is named once, in the order of the lanes' first rows" (
  rows: List<(FewLanes, Bool)>,
) with scenarios {
  var given = "lane,x,confirmed\n", listed = Set<Int>(), placed = Set<Int>(), waiting = Set<Int>()
  for n, (lane, is_confirmed) in rows {
    listed.add(lane)
    if is_confirmed and not placed.has(lane) {
      given.add("{lane},0,yes\n")
      placed.add(lane)
    } else {
      given.add("{lane},{["0", "2", "", "DNF", "99"][n % 5]},no\n")
      waiting.add(lane)
    }
  }

  warnings = listed.keys().filter(lane => waiting.has(lane)).map(lane => if placed.has(lane) {
    "finish: lane {lane} also has a mark that isn't confirmed\n"
  } else {
    "finish: lane {lane} isn't confirmed, so it has no time or place\n"
  })

  with_tool(() => {
    _ = run_command("picture - -o p", input: drawn_capture("004"))
    printed = run_command("results p -", input: given)
    expect printed.exit_code == 0 and printed.stderr == warnings.join("")
  })
}
