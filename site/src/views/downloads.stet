import browser
import ../rules/day { Day }
import ../rules/season

pub fn save_pay(days: [Day]) {
  (some(first), some(last)) = (days.first(), days.last()) else return
  dates = if days.size == 1 { "{first.date}" } else { "{first.date}-to-{last.date}" }

  // The byte-order mark makes Excel read accented names properly.
  Files.download(File(["\u{feff}", season.to_csv(days)], "pay-{dates}.csv"))
}
