// How amounts are written on the page.
import locale
import ../rules/amounts { Money }

pub fn money(amount: Money) -> Text { locale.money(amount, "USD") }

pub fn bins(count: Int) -> Text { count.with_noun("bin", "bins") }

// This is for the length of a bar. `whole` is never 0, since it's at least the floor or some pay.
pub fn percent(part: Money, whole: Money) -> F64 {
  (1000.0 * F64(part) / F64(whole)).round() / 10.0
}
