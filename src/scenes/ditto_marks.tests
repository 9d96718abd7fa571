// A quote that may be a ditto mark refuses marks and start lists.
import csv
import server/scenarios { CommandResult, run_command, write_file }
import ../helpers
import ../main { with_tool }
import ../marks
import ../samples { drawn_capture }
import ./stage { refused, with_heat }

fn refused_for_quote(name: Str, line: Int) -> CommandResult {
  refused("{name}: a quote looks like a ditto mark, and isn't closed on line {line}")
}

test "ditto marks are refused, and don't swallow a runner" with scenarios {
  dittoed = "lane,x,confirmed,note\n3,513,yes,lean\n5,597,yes,\"\n4,600,yes,\"\n"
  with_heat(() => {
    expect run_command("results p -", input: dittoed) == refused_for_quote("-", 3)
    write_file("m", dittoed)
    expect run_command("results p m --start-list heat") == refused_for_quote("m", 3)

    write_file("list", "bib,name,team,lane\n1,A,North,3\n2,B,\",5\n3,C,\",4\n")
    expect run_command("results p - --start-list list", input: "lane,x,confirmed\n4,600,yes\n")
      == refused_for_quote("list", 3)
  })
}

test "other quoted cells may have several lines, or begin with a comma" with scenarios {
  list = "bib,name,team\n1,A,\"North\nJuniors\"\n2,\"\"\"B\"\"\",\", East\"\n3,C,\"\"\"\"\n"
  given = "bib,x,confirmed,note\n1,597,yes,\"leaned,\nthen fell\"\n2,600,yes,\"\"\n3,DNF,yes,\n"
  with_heat(() => {
    write_file("list", list)
    expect run_command("results p - --start-list list", input: given).stdout.lines()[1..] == [
      `1,2,"""B""",", East",9.94,9.936000000,600,`,
      `2,1,A,"North`,
      `Juniors",9.94,9.939000000,597,`,
      `,3,C,"""",,,,DNF`,
    ]
  })
}

test "nothing but a ditto mark in an unconfirmed row changes the results" (x: Text, id: Text)
    with scenarios {
  others = "lane,x,confirmed,picture\n1,0,yes,\n"
  var written: Text = others
  csv.add_exact_row(edit written, ["2", x, "no", id], ',')
  with_tool(() => {
    _ = run_command("picture - -o p", input: drawn_capture("004"))
    blank = run_command("results p -", input: "{others}2,,no,\n")
    expect blank.exit_code == 0
    expect run_command("results p -", input: written)
      == if helpers.looks_dittoed(x) {
        refused_for_quote("-", 3)
      } else if helpers.looks_dittoed(id) {
        refused_for_quote("-", 3 + x.count("\n"))
      } else {
        blank
      }
  })
}

table Piece | text: Str {
  word      | "a"
  space     | " "
  tab       | "\t"
  comma     | ","
  quote     | `""`
  lf        | "\n"
  crlf      | "\r\n"
}

// What's between the quotes of a row's first and last cells.
data Notes { first: List<Piece>, last: List<Piece>, confirmed: marks.Answer }

// Returns a file that serves as marks and as a start list, whose first row is its heading, and the
// line of each cell that has several lines and begins with a comma or a line break.
fn noted_sheet(rows: [Notes]) -> (Text, List<Int>) {
  var text = "", suspect_lines = List<Int>()
  for n, row in rows {
    cells = if n == 0 { "bib,name,lane,x,confirmed" } else { "{n},,{n},0,{row.confirmed.name}" }
    for (pieces, rest) in [(copy row.first, `1",` + "{cells},"), (copy row.last, "2\"\n")] {
      note = pieces.first_items(4).map(piece => piece.text).join("")
      if helpers.looks_dittoed(note) { suspect_lines.push(1 + text.count("\n")) }

      text.add("\"{note}{rest}")
    }
  }

  (text, suspect_lines)
}

test "any quote that may be a ditto mark is refused, and any other loses nobody" (
  heading: Notes,
  rows: List<Notes>,
  has_order_mark: Bool,
) with scenarios {
  (text, suspect_lines) = noted_sheet([heading] + rows)
  (unnoted, _) = noted_sheet(([heading] + rows).map(row => Notes { ..row, first: [], last: [] }))
  with_tool(() => {
    _ = run_command("picture - -o p", input: drawn_capture("004"))
    write_file("noted", if has_order_mark { "\u{feff}{text}" } else { text })
    write_file("bare", unnoted)
    for files in ["noted", "noted --start-list bare", "bare --start-list noted"] {
      usual = run_command("results p {files.replace("noted", "bare")}")
      expect usual.exit_code == 0
      expect run_command("results p {files}")
        == if suspect_lines.first() is some(line) {
          refused_for_quote("noted", line)
        } else {
          usual
        }
    }
  })
}
