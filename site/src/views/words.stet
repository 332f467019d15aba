// How amounts are written on the page.
import locale
import ../rules/amounts { Money }

pub fn money(amount: Money) -> Text { locale.money(amount, "USD") }

pub fn bins(count: Int) -> Text { count.with_noun("bin", "bins") }
