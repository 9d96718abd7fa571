// `results --qualify`, with a start list and without.
import server/scenarios { CommandResult, run_command }
import ../main { with_tool }
import ../samples { drawn_capture }
import ./stage { refused, with_green_picture, with_heat }

test "the first finishers get a Q, by their exact times" with scenarios {
  given = "lane,x,confirmed\n2,386,yes\n5,597,yes\n4,600,yes\n"
  with_heat(() => {
    expect run_command("results p - --qualify 1", input: given) == CommandResult {
      stdout: """
        place,lane,time,seconds,x,qualified
        1,4,9.94,9.936000000,600,Q
        2,5,9.94,9.939000000,597,
        3,2,10.15,10.150000000,386,

        """,
    }

    expect run_command("results p - --qualify 3", input: "lane,x,confirmed\n4,600,no\n")
      == CommandResult {
        stdout: "place,lane,time,seconds,x,qualified\n",
        stderr: "finish: lane 4 isn't confirmed, so it has no time or place\n",
      }

    expect run_command("results p - --qualify 1", input: "lane,x,confirmed\n4,600,yes\n2,445,yes\n")
      == refused("-: lane 2's mark is in a gap, where the camera dropped columns")
  })
}

test "a runner with a status never gets a Q, or uses one up" with scenarios {
  by_bib = "bib,x,confirmed\n8,DQ,yes\n97,597,yes\n230,513,yes\n14,386,yes\n45,DNF,yes\n61,222,no\n"
  by_lane = "lane,x,confirmed\n1,222,yes\n2,DNF,yes\n3,DNS,yes\n4,600,yes\n5,DQ,yes\n6,DNS,yes\n"
  with_heat(() => {
    expect run_command("results p - --start-list heat --qualify 2", input: by_bib)
      == CommandResult {
        stdout: """
          place,bib,name,team,time,seconds,x,status,qualified
          1,97,Runner E,North,9.94,9.939000000,597,,Q
          2,230,Runner C,"Harriers, East",10.03,10.023000000,513,,Q
          3,14,Runner B,,10.15,10.150000000,386,,
          ,45,Runner F,South,,,,DNF,
          ,8,Runner D,South,,,,DQ,
          ,61,Runner A,North,,,,PENDING,

          """,
        stderr: "finish: bib 61 isn't confirmed, so it has no time or place\n",
      }

    expect run_command("results p - --qualify 4 --start-list heat", input: by_lane)
      == CommandResult {
        stdout: """
          place,bib,name,team,time,seconds,x,status,qualified
          1,8,Runner D,South,9.94,9.936000000,600,,Q
          2,61,Runner A,North,10.32,10.314000000,222,,Q
          ,14,Runner B,,,,,DNF,
          ,97,Runner E,North,,,,DQ,
          ,45,Runner F,South,,,,DNS,
          ,230,Runner C,"Harriers, East",,,,DNS,

          """,
      }

    expect run_command("results p - --qualify 1 --start-list heat", input: "{by_bib}2,600,yes\n")
      == refused("-: bib 2's mark is for nobody on the start list, on line 8")
  })
}

test "a tie for the last Q isn't settled by lane or by bib" with scenarios {
  given = "lane,x,confirmed\n4,600,yes\n3,513,yes\n6,513,yes\n1,DNS,no\n"
  with_heat(() => {
    expect run_command("results p - --qualify 2", input: given) == CommandResult {
      stdout: """
        place,lane,time,seconds,x,qualified
        1,4,9.94,9.936000000,600,Q
        2,3,10.03,10.023000000,513,
        2,6,10.03,10.023000000,513,

        """,
      stderr: """
        finish: lane 1 isn't confirmed, so it has no time or place
        finish: lanes 3, 6 tie for the last Q, so none of them has one

        """,
    }

    listed = run_command("results p - --qualify 2 --start-list heat", input: given)
    expect listed.exit_code == 0 and listed.stdout.count(",Q\n") == 1
    expect listed.stderr.ends_with(
      "finish: bibs 45, 230 tie for the last Q, so none of them has one\n"
    )

    roomy = run_command("results p - --qualify 3", input: given)
    expect roomy.stdout.count(",Q\n") == 3 and not roomy.stderr.contains("tie")
  })
}

test "a tie for the last Q is named in a race of over an hour" with scenarios {
  given = "lane,x,confirmed\n1,3,yes\n2,12,yes\n3,12,yes\n"
  with_green_picture(() => {
    expect run_command("results p - --qualify 2", input: given) == CommandResult {
      stdout: """
        place,lane,time,seconds,x,qualified
        1,1,1:00:03.60,3603.595001856,3,Q
        2,2,1:00:03.77,3603.762774016,12,
        2,3,1:00:03.77,3603.762774016,12,

        """,
      stderr: "finish: lanes 2, 3 tie for the last Q, so none of them has one\n",
    }
  })
}

test "--qualify needs a whole number from 1" with scenarios {
  with_tool(() => {
    _ = run_command("picture - -o p", input: drawn_capture("004"))
    for rest in [" 0", " -1", " 1.5", " two", "=", "", " --start-list list"] {
      printed = run_command("results p - --qualify{rest}", input: "lane,x,confirmed\n1,0,yes\n")
      expect printed.exit_code == 2 and printed.stdout == ""
      expect printed.stderr.lines()[0].contains("--qualify")
    }
  })
}
