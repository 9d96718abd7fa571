const header = Header { gun: 0, height: 1 }
const stamp = Stamp { counter: 5, time: 6 }

test "a span runs from the first column to the end of the last" {
  sources: List<Source> = [:gap, :column(100, stamp), :seam, :column(300, stamp), :gap]
  expect Plan { first: 0, sources }.span(header) == (100, 319)
  expect Plan { first: 0, sources: [:gap, :gap] }.span(header) is none
}

test "a column is only packed if it still has its stamp" {
  var packer = Packer.new(header, none)
  plan = Plan { first: 0, sources: [:column(100, stamp)] }
  packer.pack(plan, concat([stamp.encode(), [7, 8, 9]]), 100)
  expect packer.bytes()[..4] == [7, 8, 9, 0]
  other = Stamp { ..stamp, time: 7 }
  expect packer.pack(plan, concat([other.encode(), [7, 8, 9]]), 100) fails CaptureChanged {}
}

test "a panel's width suits the kernels" (any: Header) {
  expect 1 <= width_for(any) <= pixels.max_width
}
