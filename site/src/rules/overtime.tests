test "each minute over the limit earns an extra half of the average" {
  limits: List<Limit> = [:hours(40), :hours(48), :hours(50), :unlimited]
  expect limits.map(limit => minutes_over(limit, 50 * 60)) == [600, 120, 0, 0]
  expect limits.map(limit => extra_pay(limit, 50 * 60, 1125)) == [112.50, 22.50, 0, 0]
  expect limits.map(limit => extra_pay(limit, 50 * 60, 900)) == [90, 18, 0, 0]
}

test "only the week's overtime pay is rounded, and that's upward" {
  // An average that was rounded to $23.25 an hour would give $207.32.
  expect extra_pay(:hours(40), 57 * 60 + 50, 1344.34) == 207.27
  expect extra_pay(:hours(40), 40 * 60 + 1, 720.31) == 0.16
}

test "bins with no hours earn no overtime" { expect extra_pay(:hours(1), 0, 180) == 0 }

test "a limit is whole hours from 1 to 168, or blank" {
  expect read_limit("1") == Limit.hours(1) and read_limit(" 168 ") == Limit.hours(168)
  expect read_limit(" ") == Limit.unlimited
  expect read_limit(each("0", "169", "40.5", "-40", "40:00", "forty", "9".repeat(30))) is none
}
