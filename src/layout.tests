fn column(counter: u64, dropped_before: u64 = 0) -> Column {
  Column {
    stamp: Stamp { counter, time: counter },
    dropped_before,
    number: Int(counter - dropped_before),
  }
}

fn slot(counter: u64) -> Slot { :column(Stamp { counter, time: counter }) }

fn lay_out(columns: [Column]) -> List<Slot> {
  var layout = Layout.new()
  for next in columns { layout.add(next) }
  layout.into_slots()
}

test "a gap is as wide as what was dropped" {
  expect lay_out([column(1), column(2), column(5, 2)])
    == [slot(1), slot(2), :gap(2), :gap(2), slot(5)]
}

test "a huge gap is drawn short, and keeps its count" {
  last = u64.max_value()
  slots = lay_out([column(0), column(last, last - 1)])
  expect slots.size == 66 and slots[64] == :gap(last - 1)
}

test "removed columns leave one seam" {
  expect lay_out([column(1), column(3), column(900)])
    == [slot(1), :seam(1), slot(3), :seam(896), slot(900)]
}
