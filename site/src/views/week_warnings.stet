// What could make a week's figures wrong. None of it stops a payment.
import locale
import time { Date }
import ../books
import ../harvest
import ../rules/doubts
import ../rules/weekly

pub view WeekWarnings(week: Date) {
  live doubtful = doubts.dates_to_check(weekly.days_in(week, books.days))
  live unreadable = harvest.unreadable_dates.filter(date => date.monday() == week)

  if not @doubtful.is_empty() {
    <p class="alert warning">"There are entries to check on {in_words(@doubtful)}."</p>
  }
  if not @unreadable.is_empty() {
    <p class="alert warning">"This leaves out {in_words(@unreadable)}, which can't be read."</p>
  }
  if books.unreadable_payments.has(week) {
    <p class="alert danger">
      "A payment for this week can't be read and isn't counted, so what's shown as due may have been paid. A backup that has it can restore it."
    </p>
  }
}

fn in_words(dates: [Date]) -> Text { locale.list(dates.map(date => locale.date(date, :full))) }
