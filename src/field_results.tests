import csv
import random
import ./capture { Stamp }
import ./helpers
import ./sheet { BadSheet }

// The columns at x = 0, 1 and 2 are 3, 2 and 1 ns after the gun. The rest can't be marked.
fn sample() -> Timetable {
  slots = [13, 12, 11, 9].map(n => timetable.Slot.column(Stamp { counter: u64(n), time: u64(n) }))
  Timetable { gun: 10, slots: slots + [:gap(1), :seam(1)] }
}

fn printed(list_text: Str, marks_text: Str, room: Room? = none) -> Text {
  list = StartList.parse(list_text)
  rank(sample(), "this", list, marks.parse_for_field(marks_text)).report(list, room)
}

test "a name or a team is quoted only if it holds a comma, a quote or a line break" {
  for (cell, shown) in [
    (`"Ó'Neil; JR"`, "Ó'Neil; JR"),
    ("=1+1", "=1+1"),
    ("\u{feff}=A", "\u{feff}=A"),
    (`"A,B"`, `"A,B"`),
    (`"A""B"`, `"A""B"`),
    ("\"A\nB\"", "\"A\nB\""),
    ("\"A\rB\"", "\"A\rB\""),
  ] {
    expect printed("bib,name,team\n1,{cell},{cell}", "bib,x,confirmed")
      == "place,bib,name,team,time,seconds,x,status\n,1,{shown},{shown},,,,PENDING\n"
  }
}

test "any name and team read back from the results" (name: Text, team: Text) {
  var list = "bib,name,team\n"
  csv.add_exact_row(edit list, ["1", name, team], ',')
  if helpers.looks_dittoed(name) or helpers.looks_dittoed(team) {
    expect StartList.parse(list) fails BadSheet { .. }
    return
  }

  rows = csv.rows(printed(list, "bib,x,confirmed"), ',')
  spaces = ascii_set(" \t")
  expect rows.size == 2 and rows[1].size == 8
  expect rows[1][2] == name.trim_chars(spaces) and rows[1][3] == team.trim_chars(spaces)
}

data Entrant { bib: Int, lane: Int }
data Written { bib: Int, lane: Int, x: Text, is_confirmed: Bool, picture: Text }
data Heat { entrants: List<Entrant>, marks: List<Written>, has_bibs: Bool }

const last_bib = 12
const good_xs: List<Text> = ["0", "1", "2", "0", "1", "2", "DNF", "DQ", "DNS"]
const bad_xs: List<Text> = ["-1", "3", "4", "5", "6", "", "PENDING"]

// Each kind of mistake is rare, so that many heats have none.
fn any_heat(seed: u32, has_bibs: Bool) -> Heat {
  var rng = random.new(Int(seed)), heat = Heat { entrants: [], marks: [], has_bibs }
  for bib in 1..=last_bib {
    if rng.below(3) == 0 { continue }
    lane = 1 + rng.below(60)
    if rng.below(40) > 0 { heat.entrants.push(Entrant { bib, lane }) }
    for is_confirmed in [rng.below(4) > 0, rng.below(40) == 0] {
      odds = if is_confirmed { 40 } else { 2 }
      xs = if rng.below(odds) == 0 { bad_xs } else { good_xs }
      picture = if rng.below(odds) == 0 { "other" } else { ["", "this"][rng.below(2)] }
      heat.marks.push(Written { bib, lane, x: xs[rng.below(xs.size)], is_confirmed, picture })
    }
  }

  rng.shuffle(edit heat.entrants)
  rng.shuffle(edit heat.marks)
  heat
}

// A plain version of the results' rows. Returns none if the marks are refused.
fn Heat.expected(self, room: Room?) -> List<Text>? {
  var xs = Map.of(@entrants, entrant => (entrant.bib, copy "PENDING"))
  for mark in @marks.filter(mark => mark.is_confirmed) {
    owners = @entrants.filter(entrant => if @has_bibs {
      entrant.bib == mark.bib
    } else {
      entrant.lane == mark.lane
    })

    [owner] = owners else return none
    if xs.get(owner.bib) != "PENDING" or mark.picture == "other" or bad_xs.has(mark.x) {
      return none
    }

    xs[owner.bib] = mark.x
  }

  var rows = List<Text>()
  for x in ["2", "1", "0", "DNF", "DQ", "DNS", "PENDING"] {
    place = rows.size + 1
    last_row = rows.size + xs.count((_, other) => other == x)
    qualified = match room {
      none => ""
      some(n) => if x.to_int() is not none and last_row <= n { ",Q" } else { "," }
    }

    for bib in 1..=last_bib {
      if xs.get(bib) != x { continue }
      rows.push(match x.to_int() {
        some(n) => "{place},{bib},N{bib},T{bib},0.01,0.00000000{3 - n},{x},{qualified}"
        none => ",{bib},N{bib},T{bib},,,,{x}{qualified}"
      })
    }
  }

  rows
}

test "any heat gives the plain version's results" (seed: u32, has_bibs: Bool) {
  heat = any_heat(seed, has_bibs)
  var list = "bib,name,team,lane\n"
  for Entrant { bib, lane } in heat.entrants { list.add("{bib},N{bib},T{bib},{lane}\n") }
  var given = "{if has_bibs { "bib" } else { "note" }},lane,x,confirmed,picture\n"
  for Written { bib, lane, x, is_confirmed, picture } in heat.marks {
    given.add("{bib},{lane},{x},{if is_confirmed { "yes" } else { "no" }},{picture}\n")
  }

  for n in 0..=last_bib {
    room = Room.of(n)  // 0 stands for no --qualify.
    if heat.expected(room) is some(rows) {
      expect printed(list, given, room).lines()[1..].join("\n") == rows.join("\n")
    } else {
      expect printed(list, given, room) fails BadFieldMark { .. }
    }
  }
}
