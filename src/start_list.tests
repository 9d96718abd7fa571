import ./sheet { BadSheet }

test "other columns, capitals in headings, spaces and blank rows are ignored" {
  rows: List<Text> = [
    "\u{feff}Best, LANE ,Name,best,\tBib,Team",
    `1:55, 2 , Émile d'Or ,x, 007 , "Harriers, East" `,
    " ,,,,,",
    "",
    ",2,\"Two\nLines\",,12,",
    ",,,,3.0,",
  ]
  expect StartList.parse(rows.join(each("\n", "\r\n"))).runners
      .map((bib, runner) => (Int(bib), copy runner))
    == [
      (7, Runner { name: "Émile d'Or", team: "Harriers, East", lane: 2 }),
      (12, Runner { name: "Two\nLines", team: "", lane: 2 }),
      (3, Runner { name: "", team: "", lane: none }),
    ]
}

test "a list needs no teams, lanes or runners" {
  expect StartList.parse("name,bib\nAnn,4").runners.values()
    == [Runner { name: "Ann", team: "", lane: none }]
  expect StartList.parse("name,bib").runners.is_empty()
}

test "a bad list is refused, with its bib or lane" {
  for (text, message) in [
    ("", "it has no bib column"),
    ("name\nAnn", "it has no bib column"),
    ("bib,team", "it has no name column"),
    ("bib,name, BIB\n1,Ann,2", "it has more than one bib column"),
    ("bib,name\n,Ann", "a runner has no bib, on line 2"),
    ("bib,name\n0,Ann", "bib 0 isn't a whole number from 1, on line 2"),
    ("bib,name\n-4,Ann", "bib -4 isn't a whole number from 1, on line 2"),
    ("bib,name\n12A,Ann", "bib 12A isn't a whole number from 1, on line 2"),
    ("bib,name\n31,Ann\n\n031,Ann", "bib 31 is listed more than once, on line 4"),
    ("bib,name,lane\n5,Ann,0", "bib 5's lane 0 isn't a whole number from 1, on line 2"),
    ("bib,name,lane\n5,Ann,1.5", "bib 5's lane 1.5 isn't a whole number from 1, on line 2"),
    ("bib,name\n5,Lee, Ann", "the row has 3 cells, but the heading has 2, on line 2"),
    ("bib,name\n5", "the row has 1 cell, but the heading has 2, on line 2"),
  ] {
    expect StartList.parse(text) fails BadSheet { message }
  }
}

test "an unclosed quote doesn't swallow the runners after it" {
  expect StartList.parse("bib,name\n1,{each("", " ")}\"Ann\n2,Bea\n") fails BadSheet { .. }
}
