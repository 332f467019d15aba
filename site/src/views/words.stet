// How amounts are written on the page.
import locale
import time { Date }
import ../rules/amounts { Money }

pub const allowed_rates = "an amount from $0.01 to $1,000, such as 18.50"

pub fn money(amount: Money) -> Text { locale.money(amount, "USD") }

pub fn bins(count: Int) -> Text { count.with_noun("bin", "bins") }

pub fn week_title(week: Date) -> Text { "Week of {locale.date(week, :long)}" }

// This is for the length of a bar. `whole` mustn't be 0.
pub fn percent(part: Money, whole: Money) -> F64 {
  (1000.0 * F64(part) / F64(whole)).round() / 10.0
}
