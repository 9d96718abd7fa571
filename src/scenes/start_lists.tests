// `results` with a start list.
import server/scenarios { CommandResult, run_command, write_file }
import ../main { with_tool }
import ../samples { distance_capture }
import ./stage { refused, with_green_picture }

const field_list = """
  Name,Bib,Lane,Team,Best
  Runner É,214,1,North,1:55.00
  Runner B,007,1,"Harriers, East",1:55.00
  "Runner ""C\"\"\",31,2,,1:55.00
  Runner D,9,3,North,1:55.00
  Runner E,102,4,South,1:55.00
  Runner F,55,5,South,1:55.00
  Runner G,8,6,North,1:55.00
  Runner H,40,7,,1:55.00
  Runner I,12,8,South,1:55.00

  """

// Runs `results` on the picture of `distance_capture`.
fn field_results(list: Str, given: Str) -> CommandResult {
  _ = run_command("picture - -o p", input: distance_capture())
  write_file("list", list)
  run_command("results p - --start-list list", input: given)
}

test "a whole field is placed by bib, with those who didn't finish after it" with scenarios {
  given = """
    bib,lane,x,confirmed,picture
    102,2,DQ,yes,p7b88e53b
    214,1,20,yes,p7b88e53b
    31,1,16,yes,p7b88e53b
    7,2,16,yes,p7b88e53b
    9,1,8,yes,p7b88e53b
    9,1,24,no,p7b88e53b
    ?,1,999,no,p7b88e53b
    40,1,3,no,p7b88e53b
    8,,dns,yes,p7b88e53b
    55,,DNF,yes,p7b88e53b

    """
  with_tool(() => {
    expect field_results(field_list, given) == CommandResult {
      stdout: """
        place,bib,name,team,time,seconds,x,status
        1,214,Runner É,North,1:51.94,111.937585152,20,
        2,7,Runner B,"Harriers, East",1:52.21,112.206020608,16,
        2,31,"Runner ""C\"\"\",,1:52.21,112.206020608,16,
        4,9,Runner D,North,1:52.75,112.742891520,8,
        ,55,Runner F,South,,,,DNF
        ,102,Runner E,South,,,,DQ
        ,8,Runner G,North,,,,DNS
        ,12,Runner I,South,,,,PENDING
        ,40,Runner H,,,,,PENDING

        """,
      stderr: """
        finish: bib 12 isn't confirmed, so it has no time or place
        finish: bib 40 isn't confirmed, so it has no time or place

        """,
    }
  })
}

test "marks without bibs go by the start list's lanes" with scenarios {
  list = "bib,name,lane\n60, Runner A ,1\n5, Runner B ,2\n18, Runner C ,3\n2, Runner D ,\n"
  with_tool(() => {
    expect field_results(list, "lane,x,confirmed\n1,20,yes\n2,20,yes\n3,Dnf,yes\n4,,no\n")
      == CommandResult {
        stdout: """
          place,bib,name,team,time,seconds,x,status
          1,5,Runner B,,1:51.94,111.937585152,20,
          1,60,Runner A,,1:51.94,111.937585152,20,
          ,18,Runner C,,,,,DNF
          ,2,Runner D,,,,,PENDING

          """,
        stderr: "finish: bib 2 isn't confirmed, so it has no time or place\n",
      }
  })
}

test "one bad confirmed mark refuses the whole field" with scenarios {
  with_tool(() => {
    for (given, message) in [
      (
        "bib,x,confirmed\n214,20,yes\n7,16,yes\n214,DQ,yes\n",
        "bib 214's mark is confirmed more than once, on line 4",
      ),
      (
        "bib,lane,x,confirmed\n214,1,20,yes\n,2,16,yes\n",
        "a mark is confirmed, but has no bib, on line 3",
      ),
      (
        "lane,x,confirmed\n2,22,yes\n1,20,yes\n",
        "lane 1's mark needs a bib, since runners share that lane, on line 3",
      ),
      (
        "bib,x,confirmed,picture\n9,DNS,yes,p0123abcd",
        "bib 9's mark was made for another picture, on line 2",
      ),
      ("bib,x,confirmed\n2,20,yes", "bib 2's mark is for nobody on the start list, on line 2"),
      ("bib,x,confirmed\n9A,20,yes", "bib 9A's mark is for nobody on the start list, on line 2"),
      ("lane,x,confirmed\n9,DQ,yes", "lane 9's mark is for nobody on the start list, on line 2"),
      ("lane,x,confirmed\n2,25,yes", "lane 2's mark (bib 31) is outside the picture, on line 2"),
      ("bib,x,confirmed\n9,PENDING,yes", "bib 9's mark has no whole number for its x, on line 2"),
      ("bib,x\n9,20", "it has no confirmed column"),
    ] {
      expect field_results(field_list, given) == refused("-: {message}")
    }
  })
}

test "a bad start list exits with 1, and an unreadable file with 2" with scenarios {
  given = "bib,x,confirmed\n9,20,yes\n"
  missing = CommandResult { exit_code: 2, stderr: "finish: absent: no such file or folder\n" }
  with_tool(() => {
    expect field_results("bib,name\n31,Runner A\n9,Runner B\n031,Runner C\n", given)
      == refused("list: bib 31 is listed more than once, on line 4")
    expect run_command("results p - --start-list absent", input: given) == missing
    expect run_command("results p absent --start-list list") == missing

    write_file("list", concat(["bib,name\n9,", [0xc9]]))
    expect run_command("results p - --start-list list", input: given)
      == refused("list: it isn't UTF-8 text")
  })
}

test "some loosely written marks pass only with a start list" with scenarios {
  (heading, first, second) = ("lane,x,confirmed,note\n", "1,3,yes,\n", "2,12,yes,\n")
  with_green_picture(() => {
    for (given, message) in [
      (
        "{heading}1,3,yes, \"leaned, late\" \n , , , \n{second}",
        "an unquoted cell contains a quote, on line 2"
          + " (put the whole cell in quotes, and double any quote inside it)",
      ),
      (
        "{heading}{first} , , , \n{second}",
        "lane: is empty, but must be a whole number, on line 3",
      ),
      (
        "{heading}{first},\n{second}",
        "a row has a different number of cells than the header, on line 3",
      ),
      (
        ",\n{heading}{first}{second}",
        "lane: there's no column with this name (no field matches '' or ''), on line 1",
      ),
    ] {
      expect run_command("results p -", input: given) == refused("-: {message}")
      expect run_command("results p - --start-list heat", input: given) == CommandResult {
        stdout: """
          place,bib,name,team,time,seconds,x,status
          1,12,Runner A,,1:00:03.60,3603.595001856,3,
          2,7,Runner B,,1:00:03.77,3603.762774016,12,

          """,
      }
    }
  })
}
