test "marks read back" (lane: Lane, x: Int?, confirmed: Answer) {
  x_cell = if x is some(known) { "{known}" } else { "" }
  reading: Reading = if x is some(known) { :x(known) } else { :remark }
  mark = LaneMark { owner: lane, reading, confirmed, picture: "p0123abcd" }
  expect parse_by_lane("lane,x,confirmed,picture\n{lane},{x_cell},{confirmed.name},p0123abcd\n")
    == [mark]
}

test "columns are found by name, and the picture is optional" {
  expect parse_by_lane("confirmed,x,lane\r\nyes, 12 ,3\r\nno,,4\r\n") == [
    Mark { owner: 3, reading: :x(12), confirmed: :yes },
    Mark { owner: 4, reading: :remark, confirmed: :no },
  ]
}

test "capitals don't matter" {
  expect parse_by_lane("Lane,X,Confirmed,Picture\n3,12,Yes,P0123ABCD")
    == [Mark { owner: 3, reading: :x(12), confirmed: :yes, picture: "p0123abcd" }]
}

test "only a whole number is an x" {
  for cell in ["12", " +12 ", "012", "12.00"] {
    expect parse_by_lane("lane,x,confirmed\n1,{cell},yes")[0].reading == :x(12)
  }

  for cell in ["", "DNF", "12?", "12.5", "12.0.0", "1 2", "99999999999999999999"] {
    expect parse_by_lane("lane,x,confirmed\n1,{cell},yes")[0].reading is not :x(_)
  }
}

test "a row has to say whether it's confirmed" {
  for (text, message) in [
    ("lane,x\n1,2", "confirmed: there's no column with this name, on line 1"),
    (
      "lane,x,confirmed\n1,2,",
      "confirmed: is empty, but must be one of the allowed values (yes, no), on line 2",
    ),
    (
      "lane,x,confirmed\n1,2,maybe",
      "confirmed: must be one of the allowed values (yes, no), on line 2",
    ),
  ] {
    expect parse_by_lane(text) fails BadSheet { message }
  }
}

test "two ignored columns may have one name" {
  expect parse_by_lane("bib,lane,x,confirmed,note,Note,bib\n7,4,17,yes,a,b,8\n")
    == [Mark { owner: 4, reading: :x(17), confirmed: :yes }]
}

test "more columns change nothing, unless they repeat one that's read" (added: List<(u8, u8)>) {
  ignored: List<Text> = ["note", "NOTE", " note", "bib", "", " "]
  var columns: List<(Text, Text)> = [
    ("lane", "4"),
    ("x", "17"),
    ("confirmed", "yes"),
    ("picture", "p1"),
  ]
  repeated = each(none, some(columns[each(0..4)].0.upper_ascii()))
  if repeated is some(name) { columns.push((name, "4")) }
  for (name, at) in added {
    columns.insert(at % (columns.size + 1), (ignored[name % 6], "9"))
  }

  (names, cells) = (columns.map(column => column.0), columns.map(column => column.1))
  written = "{names.join(",")}\n{cells.join(",")}"
  if repeated is none {
    expect parse_by_lane(written)
      == [Mark { owner: 4, reading: :x(17), confirmed: :yes, picture: "p1" }]
  } else {
    expect parse_by_lane(written) fails BadSheet {
      message: "two columns have the same name, on line 1",
    }
  }
}

test "with a bib column, the lane isn't read" {
  expect parse_for_field("Lane,X, BIB ,Confirmed,Picture\nout,12, 007 ,Yes,P0123ABCD\n0,,12A,no,")
    == [
      FieldMark { line: 2, owner: :bib(7), reading: :x(12), confirmed: :yes, picture: "p0123abcd" },
      FieldMark { line: 3, owner: :no_bib("12A"), reading: :remark, confirmed: :no, picture: none },
    ]
}

test "an x may be DNF, DQ or DNS, in any capitals" {
  for (cell, reading) in [
    ("DNF", Reading.status(:dnf)),
    (" dq ", :status(:dq)),
    ("Dns", :status(:dns)),
    ("PENDING", :remark),
    ("DQ?", :remark),
  ] {
    expect parse_for_field("bib,x,confirmed\n1,{cell},yes")[0].reading == reading
  }
}

test "marks by lane are read just as they are without a start list" {
  lane = each("3", " 03 ", "+3", "3.0", "3.", "3.5", "0", "-3", "", "three")
  (x, answer, id) =
    (each("12", "-1.0", "12.5", ""), each("yes", " NO", "", "maybe"), each("", " ", "P1"))
  text = "lane,x,confirmed,picture\r\n{lane},{x},{answer},{id}\r\n,,,\r\n"
  usual = parse_by_lane(text) catch _ {
    // But a row of nothing but spaces counts as blank.
    if not "{lane}{x}{answer}{id}".is_blank() { expect parse_for_field(text) fails BadSheet { .. } }
    return
  }

  expect parse_for_field(text) == usual.map(mark => FieldMark {
    line: 2,
    owner: :lane(mark.owner),
    reading: mark.reading,
    confirmed: mark.confirmed,
    picture: mark.picture,
  })
}

test "a file that isn't marks is refused" {
  for (text, message) in [
    ("x,confirmed", "it has no bib or lane column"),
    ("bib,confirmed", "it has no x column"),
    ("bib,x", "it has no confirmed column"),
    ("bib,x,confirmed\n7,1,maybe", "bib 7's mark needs yes or no under confirmed, on line 2"),
    ("lane,x,confirmed\n,1,no", "a mark has no lane, on line 2"),
    ("lane,x,confirmed\n0,1,yes", "lane 0 isn't a whole number from 1, on line 2"),
  ] {
    expect parse_for_field(text) fails BadSheet { message }
  }
}

test "headings that differ only in spaces refuse the first mark by lane, and any file for a field" {
  heading = "lane,x,confirmed, x\n"
  expect parse_by_lane(heading).is_empty()
  expect parse_by_lane("{heading}1,2,yes,3") fails BadSheet {
    message: " x: appears twice, on line 2",
  }

  expect parse_for_field(heading) fails BadSheet { message: "it has more than one x column" }
}

test "the earliest error is named by lane, and a row's length comes first for a field" {
  text = "lane,x,confirmed\n0,1,yes\n2,1\n"
  expect parse_by_lane(text) fails BadSheet { message: "lane: must be at least 1, on line 2" }
  expect parse_for_field(text) fails BadSheet {
    message: "the row has 2 cells, but the heading has 3, on line 3",
  }
}
