import ./example_days { day_of, september }

test "hours with no bins, and bins with no hours, are both days worked" {
  days = [
    day_of(1, [("Kai", 0, 60)]),
    day_of(2, [("Kai", 0, 0), ("Noor", 0, 0)]),
    day_of(3, [("KAI", 1, 0)]),
  ]

  expect by_picker(days).map(row => (row.picker, row.days, row.totals.total)) == [("KAI", 2, 48)]
  expect by_day(days).daily.map(((_, totals)) => totals.total) == [18, 0, 30]
}

test "a period is in order of date, however the days were stored" {
  days = [3, 1, 4, 2].map(number => day_of(number, []))
  expect between(days, september(2), none).map(day => day.date.day) == [2, 3, 4]
  expect between(days, none, september(3)).map(day => day.date.day) == [1, 2, 3]
  expect between(days, september(3), september(2)).is_empty()
}
