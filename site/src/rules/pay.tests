import ./amounts { Minutes }

const usual = Terms { floor: 18 }

test "a fast picker's breaks are paid at their own pace, with no top-up" {
  // $240 in 8 hours is $30 an hour, so 20 minutes are $10.
  pay = Pay(usual, 480, 240)
  expect (pay.break_minutes, pay.breaks, pay.top_up, pay.total) == (20, 10, 0, 250)
}

test "a slow picker's breaks are paid at the floor, and the rest is topped up" {
  // 8:20 at $18 is $150.
  pay = Pay(usual, 480, 112)
  expect (pay.breaks, pay.top_up, pay.total) == (6, 32, 150)
}

test "piece pay that's exactly the floor needs no top-up, and a cent less does" {
  expect Pay(usual, 480, 144).top_up == 0
  expect Pay(usual, 480, 143.99).top_up == 0.01
}

test "part of a cent goes to the picker" {
  // A minute at $17.13 is 28.55 cents.
  expect Pay(Terms { floor: 17.13 }, 1, 0).total == 0.29
}

test "a break is earned for every four hours, or more than half of that" {
  earned = [0, 120, 121, 360, 361, 600, 601].map(minutes => breaks_earned(usual, minutes))
  expect earned == [0, 0, 1, 1, 2, 2, 3]
}

test "bins with no hours are still paid" {
  expect Pay(usual, 0, 84).total == 84 and hourly(84, 0) is none
}

test "the hourly pay that's shown is never under the floor" (
  terms: Terms,
  minutes: Minutes,
  cents: u16,
) {
  pay = Pay(terms, minutes, Money.units(cents))
  if hourly(pay.total, pay.paid_minutes()) is some(shown) { expect shown >= terms.floor }
}

test "picking more never pays less" (terms: Terms, minutes: Minutes, cents: u16, more: u8) {
  piece = Money.units(cents)
  expect Pay(terms, minutes, piece + Money.units(more)).total >= Pay(terms, minutes, piece).total
}

expect hourly(143.99, 480) == 17.99
