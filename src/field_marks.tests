import ./sheet { BadSheet }

test "with a bib column, the lane isn't read" {
  expect parse("Lane,X, BIB ,Confirmed,Picture\nout,12, 007 ,Yes,P0123ABCD\n0,,12A,no,") == [
    FieldMark { line: 2, owner: :bib(7), reading: :x(12), confirmed: :yes, picture: "p0123abcd" },
    FieldMark { line: 3, owner: :no_bib("12A"), reading: :remark, confirmed: :no, picture: none },
  ]
}

test "an x may be DNF, DQ or DNS, in any capitals" {
  for (cell, reading) in [
    ("DNF", Reading.status(:dnf)),
    (" dq ", :status(:dq)),
    ("Dns", :status(:dns)),
    ("PENDING", :remark),
    ("DQ?", :remark),
  ] {
    expect parse("bib,x,confirmed\n1,{cell},yes")[0].reading == reading
  }
}

test "marks by lane are read just as they are without a start list" {
  lane = each("3", " 03 ", "+3", "3.0", "3.", "3.5", "0", "-3", "", "three")
  (x, answer, id) =
    (each("12", "-1.0", "12.5", ""), each("yes", " NO", "", "maybe"), each("", " ", "P1"))
  text = "lane,x,confirmed,picture\r\n{lane},{x},{answer},{id}\r\n,,,\r\n"
  usual = marks.parse(text) catch _ {
    // But a row of nothing but spaces counts as blank.
    if not "{lane}{x}{answer}{id}".is_blank() { expect parse(text) fails BadSheet { .. } }
    return
  }

  expect parse(text) == usual.map(mark => FieldMark {
    line: 2,
    owner: :lane(mark.lane),
    reading: if mark.x is some(known) { :x(known) } else { :remark },
    confirmed: mark.confirmed,
    picture: mark.picture,
  })
}

test "a file that isn't marks is refused" {
  for (text, message) in [
    ("x,confirmed", "it has no bib or lane column"),
    ("bib,confirmed", "it has no x column"),
    ("bib,x", "it has no confirmed column"),
    ("bib,x,confirmed\n7,1,maybe", "bib 7's mark needs yes or no under confirmed, on line 2"),
    ("lane,x,confirmed\n,1,no", "a mark has no lane, on line 2"),
    ("lane,x,confirmed\n0,1,yes", "lane 0 isn't a whole number from 1, on line 2"),
  ] {
    expect parse(text) fails BadSheet { message }
  }
}
