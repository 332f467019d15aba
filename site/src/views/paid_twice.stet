import locale
import ../rules/corrections { PaidTwice }
import ./words { money }

// Says why a rename or a change of date was refused.
pub fn explain(refusal: PaidTwice) -> Text {
  who = refusal.accounts.map(it => "{it.picker} by {money(it.figures.overpaid)}")
  "The same work would be paid twice, since a payment has been recorded for the week of {locale.date(refusal.week, :long)}. That week would have overpaid {locale.list(who)}."
}
