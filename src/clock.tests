test "times round up to the hundredth" {
  for (elapsed, expected) in [
    (u64(0), "0.00"),
    (1, "0.01"),
    (9_580_000_000, "9.58"),
    (9_580_000_001, "9.59"),
    (59_990_000_001, "1:00.00"),
    (100_910_000_000, "1:40.91"),
    (3_599_995_000_000, "1:00:00.00"),
    (7_235_000_000_000, "2:00:35.00"),
    (u64.max_value(), "5124095:34:33.71"),
  ] {
    expect official_time(elapsed) == expected
  }
}
