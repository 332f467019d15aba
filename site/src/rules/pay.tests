import ./amounts { Minutes }

const usual = Terms { floor: 18 }

test "a fast picker's breaks are paid at their own pace, with no top-up" {
  // $240 in 8 hours is $30 an hour, so 20 minutes are $10.
  pay = Pay(usual, 480, 240)
  expect (pay.break_minutes, pay.breaks, pay.top_up, pay.total) == (20, 10, 0, 250)
}

test "a slow picker's breaks are paid at the floor, and the rest is topped up" {
  // 8:20 at $18 is $150.
  pay = Pay(usual, 480, 112)
  expect (pay.breaks, pay.top_up, pay.total) == (6, 32, 150)
}

test "piece pay that's exactly the floor needs no top-up, and a cent less does" {
  expect Pay(usual, 480, 144).top_up == 0
  expect Pay(usual, 480, 143.99).top_up == 0.01
}

test "part of a cent goes to the picker" {
  // A minute at $17.13 is 28.55 cents.
  expect Pay(Terms { floor: 17.13 }, 1, 0).total == 0.29
}

test "a break is earned for every four hours, or more than half of that" {
  earned = [0, 120, 121, 360, 361, 600, 601].map(minutes => breaks_earned(usual, minutes))
  expect earned == [0, 0, 1, 1, 2, 2, 3]
}

test "bins with no hours are still paid" {
  expect Pay(usual, 0, 84).total == 84 and hourly(84, 0) is none
}

test "standby is added at its own rate, rounded up to the cent, and earns no breaks" {
  short = Pay(Terms { ..usual, standby_minutes: 50, standby_rate: 15.50 }, 480, 180)
  expect (short.standby, short.total) == (12.92, 200.42)
  long = Pay(Terms { ..usual, standby_minutes: 240 }, 480, 180)
  expect (long.break_minutes, long.breaks, long.standby, long.total) == (20, 7.50, 60, 247.50)
}

test "standby never replaces a top-up" {
  pay = Pay(Terms { ..usual, standby_minutes: 60, standby_rate: 20 }, 480, 120)
  expect (pay.top_up, pay.standby, pay.total) == (24, 20, 170)
}

test "standby at a rate under the floor adds just the top-up that keeps the day at the floor" {
  // 9:20 at $18 is $168.
  terms = Terms { ..usual, standby_minutes: 60 }
  found = [Money(120), 144, 146.87, 146.88].map(piece => Pay(terms, 480, piece))
  expect found.map(pay => (pay.standby, pay.top_up, pay.total))
    == [(15, 27, 168), (15, 3, 168), (15, 0.01, 168), (15, 0, 168)]
}

test "the hourly pay that's shown is never under the floor" (
  terms: Terms,
  minutes: Minutes,
  cents: u16,
) {
  pay = Pay(terms, minutes, Money.units(cents))
  if hourly(pay.total, pay.paid_minutes()) is some(shown) { expect shown >= terms.floor }
}

test "picking more never pays less" (terms: Terms, minutes: Minutes, cents: u16, more: u8) {
  piece = Money.units(cents)
  expect Pay(terms, minutes, piece + Money.units(more)).total >= Pay(terms, minutes, piece).total
}

expect hourly(143.99, 480) == 17.99
expect read_standby("12:00") == 720 and read_standby("12:01") is none and read_standby(" ") == 0
