import browser
import time { Date }
import ../harvest
import ../rules/backup
import ../rules/day { Day }
import ../rules/days_csv
import ../rules/ledger { Ledger, Payment }
import ../rules/week_csv
import ../rules/weekly { Account }

pub fn save_pay(days: [Day]) {
  if days.is_empty() { return }
  (first, last) = (days[0].date, days[days.size - 1].date)
  dates = if first == last { "{first}" } else { "{first}-to-{last}" }
  save_csv("pay-{dates}", days_csv.for_days(days))
}

pub fn save_week(week: Date, accounts: [Account]) {
  save_csv("week-{week}", week_csv.for_week(week, accounts))
}

// `number` is the payment's place in its week's list.
pub fn save_payment(payment: Payment, number: Int) {
  save_csv("week-{payment.week}-payment-{number}", week_csv.for_payment(payment))
}

// The byte-order mark makes Excel read accented names properly.
fn save_csv(name: Str, text: Str) { Files.download(File(["\u{feff}", text], "{name}.csv")) }

pub fn save_backup(days: List<Day>, ledger: Ledger) {
  Files.download(File([backup.write(days, ledger)], "apple-picking-tally-{harvest.today()}.json"))
}
