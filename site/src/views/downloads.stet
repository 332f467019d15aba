import browser
import ../harvest
import ../rules/backup
import ../rules/day { Day }
import ../rules/season

pub fn save_pay(days: [Day]) {
  if days.is_empty() { return }
  (first, last) = (days[0].date, days[days.size - 1].date)
  dates = if first == last { "{first}" } else { "{first}-to-{last}" }

  // The byte-order mark makes Excel read accented names properly.
  Files.download(File(["\u{feff}", season.to_csv(days)], "pay-{dates}.csv"))
}

pub fn save_backup(days: List<Day>) {
  Files.download(File([backup.write(days)], "apple-picking-tally-{harvest.today()}.json"))
}
