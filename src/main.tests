// These tests run the real main on a simulated machine.
import csv
import server/scenarios { CommandResult, run_command, write_file }
import ./helpers
import ./samples { distance_capture, drawn_capture, gun, stamp_of }
import ./scenes/stage { refused, saved, with_green_picture, with_heat }

pub fn with_tool(scene: fn()) { scenarios.run(main, autostart: false, scene) }

test "times lists every x" with scenarios {
  with_tool(() => {
    _ = run_command("picture - -o p --margin 1", input: drawn_capture("0000x4"))
    expect run_command("times p").stdout.lines() == [
      "x,kind,counter,timestamp,seconds,missing",
      "0,column,5,1005000000,0.005000000,",
      "1,gap,,,,1",
      "2,column,3,1003000000,0.003000000,",
      "3,seam,,,,2",
      "4,column,0,1000000000,0.000000000,",
    ]
  })
}

test "a picture whose times are missing or don't fit it is refused" with scenarios {
  with_tool(() => {
    _ = run_command("picture - -o p", input: drawn_capture("004"))
    note = Timetable { gun, slots: [:gap(1)] }.encode()
    for file in [copy saved("p")[..45], png.head(2, 1, :rgb, note), drawn_capture("004"), []] {
      write_file("q", file)
      expect run_command("times q")
        == refused("q: it has no times, so it was edited, is damaged or isn't a finish picture")
    }
  })
}

test "a picture whose times are out of order is refused" with scenarios {
  order = each([1, 3, 2], [3, 1, 2], [1, 2, 2])
  note = Timetable { gun, slots: order.map(n => :column(stamp_of(n))) }.encode()
  with_tool(() => {
    write_file("p", png.head(3, 1, :rgb, note))
    expect run_command("results p -", input: "lane,x,confirmed\n1,1,yes\n2,2,yes\n")
      == refused("p: it has no times, so it was edited, is damaged or isn't a finish picture")
  })
}

test "confirmed marks become times and places" with scenarios {
  with_tool(() => {
    // From the left, the picture shows columns 45, 44, a gap, 42, 41, 40 and 39, a seam and 0.
    _ = run_command("picture - -o p --margin 1", input: drawn_capture("{"0".repeat(40)}444x40"))
    write_file("m", "lane,x,confirmed\n1,1,yes\n2,4,yes\n3,5,yes\n4,4,yes\n5,6,no\n")
    expect run_command("results p m") == CommandResult {
      stdout: """
        place,lane,time,seconds,x
        1,3,0.04,0.040000000,5
        2,2,0.05,0.041000000,4
        2,4,0.05,0.041000000,4
        4,1,0.05,0.044000000,1

        """,
      stderr: "finish: lane 5 isn't confirmed, so it has no time or place\n",
    }

    expect run_command("results p -", input: "lane,x,confirmed\n1,1,yes\n2,2,yes\n")
      == refused("-: lane 2's mark is in a gap, where the camera dropped columns")
    expect run_command("results p -", input: "lane,x,confirmed\n1,1,yes\n2,4.5,yes\n")
      == refused("-: lane 2's mark has no whole number for its x")
    expect run_command("results p -", input: "lane,x,confirmed\n0,1,yes\n")
      == refused("-: lane: must be at least 1, on line 2")
    expect run_command("results p -", input: [0xff]) == refused("-: it isn't UTF-8 text")
  })
}

test "a runner who didn't finish doesn't hold up the others" with scenarios {
  with_tool(() => {
    _ = run_command("picture - -o p", input: drawn_capture("004"))
    expect run_command("results p -", input: "lane,x,confirmed\n1,0,yes\n2,DNF,no\n")
      == CommandResult {
        stdout: "place,lane,time,seconds,x\n1,1,0.01,0.002000000,0\n",
        stderr: "finish: lane 2 isn't confirmed, so it has no time or place\n",
      }
  })
}

test "nothing but a ditto mark in an unconfirmed row changes the results" (x: Text, id: Text)
    with scenarios {
  others = "lane,x,confirmed,picture\n1,0,yes,\n"
  var written: Text = others
  csv.add_exact_row(edit written, ["2", x, "no", id], ',')
  with_tool(() => {
    _ = run_command("picture - -o p", input: drawn_capture("004"))
    blank = run_command("results p -", input: "{others}2,,no,\n")
    expect blank.exit_code == 0
    expect run_command("results p -", input: written)
      == if helpers.looks_dittoed(x) {
        refused_for_quote("-", 3)
      } else if helpers.looks_dittoed(id) {
        refused_for_quote("-", 3 + x.count("\n"))
      } else {
        blank
      }
  })
}

const field_list = """
  Name,Bib,Lane,Team,Best
  Runner É,214,1,North,1:55.00
  Runner B,007,1,"Harriers, East",1:55.00
  "Runner ""C\"\"\",31,2,,1:55.00
  Runner D,9,3,North,1:55.00
  Runner E,102,4,South,1:55.00
  Runner F,55,5,South,1:55.00
  Runner G,8,6,North,1:55.00
  Runner H,40,7,,1:55.00
  Runner I,12,8,South,1:55.00

  """

// Runs `results` on the picture of `distance_capture`.
fn field_results(list: Str, given: Str) -> CommandResult {
  _ = run_command("picture - -o p", input: distance_capture())
  write_file("list", list)
  run_command("results p - --start-list list", input: given)
}

test "a whole field is placed by bib, with those who didn't finish after it" with scenarios {
  given = """
    bib,lane,x,confirmed,picture
    102,2,DQ,yes,p7b88e53b
    214,1,20,yes,p7b88e53b
    31,1,16,yes,p7b88e53b
    7,2,16,yes,p7b88e53b
    9,1,8,yes,p7b88e53b
    9,1,24,no,p7b88e53b
    ?,1,999,no,p7b88e53b
    40,1,3,no,p7b88e53b
    8,,dns,yes,p7b88e53b
    55,,DNF,yes,p7b88e53b

    """
  with_tool(() => {
    expect field_results(field_list, given) == CommandResult {
      stdout: """
        place,bib,name,team,time,seconds,x,status
        1,214,Runner É,North,1:51.94,111.937585152,20,
        2,7,Runner B,"Harriers, East",1:52.21,112.206020608,16,
        2,31,"Runner ""C\"\"\",,1:52.21,112.206020608,16,
        4,9,Runner D,North,1:52.75,112.742891520,8,
        ,55,Runner F,South,,,,DNF
        ,102,Runner E,South,,,,DQ
        ,8,Runner G,North,,,,DNS
        ,12,Runner I,South,,,,PENDING
        ,40,Runner H,,,,,PENDING

        """,
      stderr: """
        finish: bib 12 isn't confirmed, so it has no time or place
        finish: bib 40 isn't confirmed, so it has no time or place

        """,
    }
  })
}

test "marks without bibs go by the start list's lanes" with scenarios {
  list = "bib,name,lane\n60, Runner A ,1\n5, Runner B ,2\n18, Runner C ,3\n2, Runner D ,\n"
  with_tool(() => {
    expect field_results(list, "lane,x,confirmed\n1,20,yes\n2,20,yes\n3,Dnf,yes\n4,,no\n")
      == CommandResult {
        stdout: """
          place,bib,name,team,time,seconds,x,status
          1,5,Runner B,,1:51.94,111.937585152,20,
          1,60,Runner A,,1:51.94,111.937585152,20,
          ,18,Runner C,,,,,DNF
          ,2,Runner D,,,,,PENDING

          """,
        stderr: "finish: bib 2 isn't confirmed, so it has no time or place\n",
      }
  })
}

test "one bad confirmed mark refuses the whole field" with scenarios {
  with_tool(() => {
    for (given, message) in [
      (
        "bib,x,confirmed\n214,20,yes\n7,16,yes\n214,DQ,yes\n",
        "bib 214's mark is confirmed more than once, on line 4",
      ),
      (
        "bib,lane,x,confirmed\n214,1,20,yes\n,2,16,yes\n",
        "a mark is confirmed, but has no bib, on line 3",
      ),
      (
        "lane,x,confirmed\n2,22,yes\n1,20,yes\n",
        "lane 1's mark needs a bib, since runners share that lane, on line 3",
      ),
      (
        "bib,x,confirmed,picture\n9,DNS,yes,p0123abcd",
        "bib 9's mark was made for another picture, on line 2",
      ),
      ("bib,x,confirmed\n2,20,yes", "bib 2's mark is for nobody on the start list, on line 2"),
      ("bib,x,confirmed\n9A,20,yes", "bib 9A's mark is for nobody on the start list, on line 2"),
      ("lane,x,confirmed\n9,DQ,yes", "lane 9's mark is for nobody on the start list, on line 2"),
      ("lane,x,confirmed\n2,25,yes", "lane 2's mark (bib 31) is outside the picture, on line 2"),
      ("bib,x,confirmed\n9,PENDING,yes", "bib 9's mark has no whole number for its x, on line 2"),
      ("bib,x\n9,20", "it has no confirmed column"),
    ] {
      expect field_results(field_list, given) == refused("-: {message}")
    }
  })
}

test "a bad start list exits with 1, and an unreadable file with 2" with scenarios {
  given = "bib,x,confirmed\n9,20,yes\n"
  missing = CommandResult { exit_code: 2, stderr: "finish: absent: no such file or folder\n" }
  with_tool(() => {
    expect field_results("bib,name\n31,Runner A\n9,Runner B\n031,Runner C\n", given)
      == refused("list: bib 31 is listed more than once, on line 4")
    expect run_command("results p - --start-list absent", input: given) == missing
    expect run_command("results p absent --start-list list") == missing

    write_file("list", concat(["bib,name\n9,", [0xc9]]))
    expect run_command("results p - --start-list list", input: given)
      == refused("list: it isn't UTF-8 text")
  })
}

test "without a start list, bibs and statuses mean nothing" with scenarios {
  with_tool(() => {
    _ = run_command("picture - -o p", input: distance_capture())
    expect run_command("results p -", input: "bib,lane,x,confirmed\n7,1,20,yes\n9,1,8,yes\n")
      == refused("-: lane 1's mark is confirmed more than once")
    expect run_command("results p -", input: "lane,x,confirmed\n1,DNF,yes\n")
      == refused("-: lane 1's mark has no whole number for its x")
  })
}

test "the first finishers get a Q, by their exact times" with scenarios {
  given = "lane,x,confirmed\n2,386,yes\n5,597,yes\n4,600,yes\n"
  with_heat(() => {
    expect run_command("results p - --qualify 1", input: given) == CommandResult {
      stdout: """
        place,lane,time,seconds,x,qualified
        1,4,9.94,9.936000000,600,Q
        2,5,9.94,9.939000000,597,
        3,2,10.15,10.150000000,386,

        """,
    }

    expect run_command("results p - --qualify 3", input: "lane,x,confirmed\n4,600,no\n")
      == CommandResult {
        stdout: "place,lane,time,seconds,x,qualified\n",
        stderr: "finish: lane 4 isn't confirmed, so it has no time or place\n",
      }

    expect run_command("results p - --qualify 1", input: "lane,x,confirmed\n4,600,yes\n2,445,yes\n")
      == refused("-: lane 2's mark is in a gap, where the camera dropped columns")
  })
}

test "an unconfirmed mark beside a confirmed one is named, unless there's a start list"
    with scenarios {
  given = "lane,x,confirmed\n4,600,no\n4,513,yes\n5,597,yes\n"
  with_heat(() => {
    expect run_command("results p - --qualify 1", input: given) == CommandResult {
      stdout: """
        place,lane,time,seconds,x,qualified
        1,5,9.94,9.939000000,597,Q
        2,4,10.03,10.023000000,513,

        """,
      stderr: "finish: lane 4 also has a mark that isn't confirmed\n",
    }

    write_file("list", "bib,name,lane\n1,A,4\n2,B,5\n")
    listed = run_command("results p - --start-list list", input: given)
    expect listed.exit_code == 0 and listed.stderr == ""
  })
}

type FewLanes = Int where 1 <= it <= 6

test "every lane with an unconfirmed mark is named once, in the order of the lanes' first rows" (
  rows: List<(FewLanes, Bool)>,
) with scenarios {
  var given = "lane,x,confirmed\n", listed = Set<Int>(), placed = Set<Int>(), waiting = Set<Int>()
  for n, (lane, is_confirmed) in rows {
    listed.add(lane)
    if is_confirmed and not placed.has(lane) {
      given.add("{lane},0,yes\n")
      placed.add(lane)
    } else {
      given.add("{lane},{["0", "2", "", "DNF", "99"][n % 5]},no\n")
      waiting.add(lane)
    }
  }

  warnings = listed.keys().filter(lane => waiting.has(lane)).map(lane => if placed.has(lane) {
    "finish: lane {lane} also has a mark that isn't confirmed\n"
  } else {
    "finish: lane {lane} isn't confirmed, so it has no time or place\n"
  })

  with_tool(() => {
    _ = run_command("picture - -o p", input: drawn_capture("004"))
    printed = run_command("results p -", input: given)
    expect printed.exit_code == 0 and printed.stderr == warnings.join("")
  })
}

test "a runner with a status never gets a Q, or uses one up" with scenarios {
  by_bib = "bib,x,confirmed\n8,DQ,yes\n97,597,yes\n230,513,yes\n14,386,yes\n45,DNF,yes\n61,222,no\n"
  by_lane = "lane,x,confirmed\n1,222,yes\n2,DNF,yes\n3,DNS,yes\n4,600,yes\n5,DQ,yes\n6,DNS,yes\n"
  with_heat(() => {
    expect run_command("results p - --start-list heat --qualify 2", input: by_bib)
      == CommandResult {
        stdout: """
          place,bib,name,team,time,seconds,x,status,qualified
          1,97,Runner E,North,9.94,9.939000000,597,,Q
          2,230,Runner C,"Harriers, East",10.03,10.023000000,513,,Q
          3,14,Runner B,,10.15,10.150000000,386,,
          ,45,Runner F,South,,,,DNF,
          ,8,Runner D,South,,,,DQ,
          ,61,Runner A,North,,,,PENDING,

          """,
        stderr: "finish: bib 61 isn't confirmed, so it has no time or place\n",
      }

    expect run_command("results p - --qualify 4 --start-list heat", input: by_lane)
      == CommandResult {
        stdout: """
          place,bib,name,team,time,seconds,x,status,qualified
          1,8,Runner D,South,9.94,9.936000000,600,,Q
          2,61,Runner A,North,10.32,10.314000000,222,,Q
          ,14,Runner B,,,,,DNF,
          ,97,Runner E,North,,,,DQ,
          ,45,Runner F,South,,,,DNS,
          ,230,Runner C,"Harriers, East",,,,DNS,

          """,
      }

    expect run_command("results p - --qualify 1 --start-list heat", input: "{by_bib}2,600,yes\n")
      == refused("-: bib 2's mark is for nobody on the start list, on line 8")
  })
}

test "a tie for the last Q isn't settled by lane or by bib" with scenarios {
  given = "lane,x,confirmed\n4,600,yes\n3,513,yes\n6,513,yes\n1,DNS,no\n"
  with_heat(() => {
    expect run_command("results p - --qualify 2", input: given) == CommandResult {
      stdout: """
        place,lane,time,seconds,x,qualified
        1,4,9.94,9.936000000,600,Q
        2,3,10.03,10.023000000,513,
        2,6,10.03,10.023000000,513,

        """,
      stderr: """
        finish: lane 1 isn't confirmed, so it has no time or place
        finish: lanes 3, 6 tie for the last Q, so none of them has one

        """,
    }

    listed = run_command("results p - --qualify 2 --start-list heat", input: given)
    expect listed.exit_code == 0 and listed.stdout.count(",Q\n") == 1
    expect listed.stderr.ends_with(
      "finish: bibs 45, 230 tie for the last Q, so none of them has one\n"
    )

    roomy = run_command("results p - --qualify 3", input: given)
    expect roomy.stdout.count(",Q\n") == 3 and not roomy.stderr.contains("tie")
  })
}

fn refused_for_quote(name: Str, line: Int) -> CommandResult {
  refused("{name}: a quote looks like a ditto mark, and isn't closed on line {line}")
}

test "ditto marks are refused, and don't swallow a runner" with scenarios {
  dittoed = "lane,x,confirmed,note\n3,513,yes,lean\n5,597,yes,\"\n4,600,yes,\"\n"
  with_heat(() => {
    expect run_command("results p -", input: dittoed) == refused_for_quote("-", 3)
    write_file("m", dittoed)
    expect run_command("results p m --start-list heat") == refused_for_quote("m", 3)

    write_file("list", "bib,name,team,lane\n1,A,North,3\n2,B,\",5\n3,C,\",4\n")
    expect run_command("results p - --start-list list", input: "lane,x,confirmed\n4,600,yes\n")
      == refused_for_quote("list", 3)
  })
}

test "other quoted cells may have several lines, or begin with a comma" with scenarios {
  list = "bib,name,team\n1,A,\"North\nJuniors\"\n2,\"\"\"B\"\"\",\", East\"\n3,C,\"\"\"\"\n"
  given = "bib,x,confirmed,note\n1,597,yes,\"leaned,\nthen fell\"\n2,600,yes,\"\"\n3,DNF,yes,\n"
  with_heat(() => {
    write_file("list", list)
    expect run_command("results p - --start-list list", input: given).stdout.lines()[1..] == [
      `1,2,"""B""",", East",9.94,9.936000000,600,`,
      `2,1,A,"North`,
      `Juniors",9.94,9.939000000,597,`,
      `,3,C,"""",,,,DNF`,
    ]
  })
}

table Piece | text: Str {
  word      | "a"
  space     | " "
  tab       | "\t"
  comma     | ","
  quote     | `""`
  lf        | "\n"
  crlf      | "\r\n"
}

// What's between the quotes of a row's first and last cells.
data Notes { first: List<Piece>, last: List<Piece>, confirmed: marks.Answer }

// Returns a file that serves as marks and as a start list, whose first row is its heading, and the
// line of each cell that has several lines and begins with a comma or a line break.
fn noted_sheet(rows: [Notes]) -> (Text, List<Int>) {
  var text = "", suspect_lines = List<Int>()
  for n, row in rows {
    cells = if n == 0 { "bib,name,lane,x,confirmed" } else { "{n},,{n},0,{row.confirmed.name}" }
    for (pieces, rest) in [(copy row.first, `1",` + "{cells},"), (copy row.last, "2\"\n")] {
      note = pieces.first_items(4).map(piece => piece.text).join("")
      if helpers.looks_dittoed(note) { suspect_lines.push(1 + text.count("\n")) }

      text.add("\"{note}{rest}")
    }
  }

  (text, suspect_lines)
}

test "any quote that may be a ditto mark is refused, and any other loses nobody" (
  heading: Notes,
  rows: List<Notes>,
  has_order_mark: Bool,
) with scenarios {
  (text, suspect_lines) = noted_sheet([heading] + rows)
  (unnoted, _) = noted_sheet(([heading] + rows).map(row => Notes { ..row, first: [], last: [] }))
  with_tool(() => {
    _ = run_command("picture - -o p", input: drawn_capture("004"))
    write_file("noted", if has_order_mark { "\u{feff}{text}" } else { text })
    write_file("bare", unnoted)
    for files in ["noted", "noted --start-list bare", "bare --start-list noted"] {
      usual = run_command("results p {files.replace("noted", "bare")}")
      expect usual.exit_code == 0
      expect run_command("results p {files}")
        == if suspect_lines.first() is some(line) {
          refused_for_quote("noted", line)
        } else {
          usual
        }
    }
  })
}

test "--qualify needs a whole number from 1" with scenarios {
  with_tool(() => {
    _ = run_command("picture - -o p", input: drawn_capture("004"))
    for rest in [" 0", " -1", " 1.5", " two", "=", "", " --start-list list"] {
      printed = run_command("results p - --qualify{rest}", input: "lane,x,confirmed\n1,0,yes\n")
      expect printed.exit_code == 2 and printed.stdout == ""
      expect printed.stderr.lines()[0].contains("--qualify")
    }
  })
}

test "marks for another picture are refused, however the heading is capitalized" with scenarios {
  heading = each("picture", "Picture", "PICTURE")
  with_tool(() => {
    _ = run_command("picture - -o p", input: drawn_capture("004"))
    expect run_command("results p -", input: "lane,x,confirmed,{heading}\n1,0,yes,p0123abcd\n")
      == refused("-: lane 1's mark was made for another picture")
  })
}

test "help, and an output that can't be saved" with scenarios {
  with_tool(() => {
    expect run_command("--help").stdout.contains("usage")
    expect run_command("demo -o nowhere/race")
      == CommandResult { exit_code: 2, stderr: "finish: nowhere/race: no such file or folder\n" }
  })
}

test "a tie for the last Q is named in a race of over an hour" with scenarios {
  given = "lane,x,confirmed\n1,3,yes\n2,12,yes\n3,12,yes\n"
  with_green_picture(() => {
    expect run_command("results p - --qualify 2", input: given) == CommandResult {
      stdout: """
        place,lane,time,seconds,x,qualified
        1,1,1:00:03.60,3603.595001856,3,Q
        2,2,1:00:03.77,3603.762774016,12,
        2,3,1:00:03.77,3603.762774016,12,

        """,
      stderr: "finish: lanes 2, 3 tie for the last Q, so none of them has one\n",
    }
  })
}

test "a mark on a seam or before the gun is refused" with scenarios {
  with_green_picture(() => {
    expect run_command("results p -", input: "lane,x,confirmed\n1,3,yes\n2,1,yes\n")
      == refused("-: lane 2's mark is on a seam, where an empty stretch was removed")
    expect run_command("results p - --start-list heat", input: "bib,x,confirmed\n12,0,yes\n")
      == refused("-: bib 12's mark is before the gun, on line 2")
  })
}

test "some loosely written marks pass only with a start list" with scenarios {
  (heading, first, second) = ("lane,x,confirmed,note\n", "1,3,yes,\n", "2,12,yes,\n")
  with_green_picture(() => {
    for (given, message) in [
      (
        "{heading}1,3,yes, \"leaned, late\" \n , , , \n{second}",
        "an unquoted cell contains a quote, on line 2"
          + " (put the whole cell in quotes, and double any quote inside it)",
      ),
      (
        "{heading}{first} , , , \n{second}",
        "lane: is empty, but must be a whole number, on line 3",
      ),
      (
        "{heading}{first},\n{second}",
        "a row has a different number of cells than the header, on line 3",
      ),
      (
        ",\n{heading}{first}{second}",
        "lane: there's no column with this name (no field matches '' or ''), on line 1",
      ),
    ] {
      expect run_command("results p -", input: given) == refused("-: {message}")
      expect run_command("results p - --start-list heat", input: given) == CommandResult {
        stdout: """
          place,bib,name,team,time,seconds,x,status
          1,12,Runner A,,1:00:03.60,3603.595001856,3,
          2,7,Runner B,,1:00:03.77,3603.762774016,12,

          """,
      }
    }
  })
}
