test "a column's time counts from the gun" {
  timebase = Timebase { start_micros: 9_000_000, columns_per_second: 2_000 }
  expect timebase.time_of(0) == 9_000
  expect timebase.time_of(1_144) == 9_572
}

test "half a thousandth past a hundredth takes the next hundredth" {
  timebase = Timebase { start_micros: 10_000_000, columns_per_second: 2_000 }
  expect official_text(timebase.time_of(0)) == "10.00"
  expect official_text(timebase.time_of(1)) == "10.01"
}

test "a rate that doesn't divide a second doesn't drift" {
  timebase = Timebase { start_micros: 0, columns_per_second: 3_000 }
  expect timebase.time_of(3_000 * 3_600) == 3_600_000
  expect timebase.time_of(3_000 * 3_600 + 1) == 3_600_001
}

test "the last column of the latest, slowest scan has a time" {
  timebase = Timebase { start_micros: 86_400_000_000, columns_per_second: 1_000 }
  expect timebase.time_of((1 << 32) - 1) == 86_400_000 + (1 << 32) - 1
}

test "rounding up carries into seconds, minutes and hours" {
  expect official_text(0) == "0.00"
  expect official_text(9_572) == "9.58"
  expect official_text(9_991) == "10.00"
  expect official_text(59_991) == "1:00.00"
  expect official_text(100_901) == "1:40.91"
  expect official_text(3_599_991) == "1:00:00.00"
  expect raw_text(59_991) == "59.991"
  expect raw_text(3_661_005) == "1:01:01.005"
}

// Reads a written time back, in units of its last digit.
fn read_back(text: Str, per_second: Int) -> Int? {
  (whole, fraction) = text.cut('.')
  var seconds = 0
  for part in whole.split(':') { seconds = seconds * 60 + (try part.to_int()) }
  seconds * per_second + (try (try fraction).to_int())
}

test "a written time reads back as the same time" (raw: Thousandths) {
  expect read_back(raw_text(raw), 1_000) == raw
  expect read_back(official_text(raw), 100) == (raw + 9) / 10
}
