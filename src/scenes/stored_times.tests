// Reading the times back from a picture.
import server/scenarios { run_command, write_file }
import ../main { with_tool }
import ../png
import ../samples { drawn_capture, gun, stamp_of }
import ../timetable { Timetable }
import ./stage { refused, saved }

test "times lists every x" with scenarios {
  with_tool(() => {
    _ = run_command("picture - -o p --margin 1", input: drawn_capture("0000x4"))
    expect run_command("times p").stdout.lines() == [
      "x,kind,counter,timestamp,seconds,missing",
      "0,column,5,1005000000,0.005000000,",
      "1,gap,,,,1",
      "2,column,3,1003000000,0.003000000,",
      "3,seam,,,,2",
      "4,column,0,1000000000,0.000000000,",
    ]
  })
}

test "a picture whose times are missing or don't fit it is refused" with scenarios {
  with_tool(() => {
    _ = run_command("picture - -o p", input: drawn_capture("004"))
    note = Timetable { gun, slots: [:gap(1)] }.encode()
    for file in [copy saved("p")[..45], png.head(2, 1, :rgb, note), drawn_capture("004"), []] {
      write_file("q", file)
      expect run_command("times q")
        == refused("q: it has no times, so it was edited, is damaged or isn't a finish picture")
    }
  })
}

test "a picture whose times are out of order is refused" with scenarios {
  order = each([1, 3, 2], [3, 1, 2], [1, 2, 2])
  note = Timetable { gun, slots: order.map(n => :column(stamp_of(n))) }.encode()
  with_tool(() => {
    write_file("p", png.head(3, 1, :rgb, note))
    expect run_command("results p -", input: "lane,x,confirmed\n1,1,yes\n2,2,yes\n")
      == refused("p: it has no times, so it was edited, is damaged or isn't a finish picture")
  })
}
