test "a time is RFC 3339 in whole seconds, and keeps its spelling" {
  for text in [
    "2027-05-01T14:00:00Z", "2027-05-01t14:00:00z", "2027-05-01T14:00:00.000Z",
    "2027-05-01T15:00:00+01:00", "2027-04-30T23:30:00.0-14:30", "2027-05-01T14:00:00-00:00",
  ] {
    expect Time.read(text) is some(time) and time.seconds == 1_809_180_000 and "{time}" == text
  }

  for text in [
    "",
    "14:00:00",
    "2027-05-01T14:00:00",
    "2027-05-01T14:00Z",
    "2027-02-30T14:00:00Z",
    "2027-05-01T14:00:00.5Z",
    "2027-05-01T14:00:00.0000000001Z",
    "2027-05-01T14:00:00.Z",
    "2027-05-01 14:00:00Z",
    "2027-05-01T14:00:00+01",
    "2027-05-01T14:00:00+0100",
  ] {
    expect Time.read(text) is none
  }
}

test "a corrected time is rounded once, with a half going up" {
  expect corrected_time(3_790, :factor(0.95), 1, 1) == 3_601
  expect corrected_time(3_900, :yardstick(1_100), 1, 1) == 3_545

  // Rounding before the laps would give 2783, and a factor of 0.909 would give 2,356,128.
  expect corrected_time(2_040, :yardstick(1_100), 2, 3) == 2_782
  expect corrected_time(2_592_000, :yardstick(1_100), 1, 1) == 2_356_364
}

test "a time counts as at least a second before it's corrected" {
  adjusted = each(-86_400, 0, 1)
  expect corrected_time(adjusted, :yardstick(100), 1, 2) == 20
  expect corrected_time(adjusted, :factor(0.1), 1, 1) == 0
}

test "the longest race can take every decision of a series as a day's penalty" {
  expect corrected_time(86_400 * 100_030, :yardstick(100), 1, 99) == 86_400 * 100_030 * 990
}
