// What one picker's hours over a week's limit earn, on top of their days' pay.
import ./amounts { Money }

pub type LimitHours = Int where 1 <= it <= 168
pub type Limit = hours(LimitHours) | unlimited

// A blank is no limit.
pub fn read_limit(typed: Str) -> Limit? {
  if typed.is_blank() { return :unlimited }
  :hours(try LimitHours.of(try typed.trim().parse_digits(10)))
}

pub fn minutes_over(limit: Limit, paid_minutes: Int) -> Int {
  claim match limit {
    :hours(hours) => result == if paid_minutes > hours * 60 { paid_minutes - hours * 60 } else { 0 }
    :unlimited => result == 0
  }

  match limit {
    :hours(hours) => max(paid_minutes - hours * 60, 0)
    :unlimited => 0
  }
}

pub fn extra_pay(limit: Limit, paid_minutes: Int, days_pay: Money) -> Money {
  require days_pay >= 0

  // Each minute over earns half of an average minute's pay, and the sum is rounded up to the cent.
  spec over = minutes_over(limit, paid_minutes)
  claim if over == 0 {
    result == 0
  } else {
    (result.units - 1) * 2 * paid_minutes < days_pay.units * over <= result.units * 2 * paid_minutes
  }

  // It never takes anything from the days' pay, or adds more than half of it.
  claim 0 <= result.units * 2 <= days_pay.units + 1

  minutes = minutes_over(limit, paid_minutes)
  if minutes == 0 { return 0 }
  Money.units((days_pay.units * minutes).ceil_div(2 * paid_minutes))
}
