// Pay by the week: what each picker has earned with overtime, and what they've been paid.
import icons { Icon }
import locale
import time { Date }
import ../books
import ../harvest
import ../rules/weekly
import ./dialogs
import ./downloads
import ./limit_field { LimitField }
import ./payment_list { PaymentList }
import ./week_table { WeekTable }
import ./week_warnings { WeekWarnings }
import ./words { money }

pub view PaydayTab() {
  var chosen = harvest.day.date.monday()
  live dates = books.days.map(day => day.date)
    + books.current.payments.map((_, payment) => payment.week)
    + harvest.unreadable_dates
    + books.unreadable_payments
  live weeks = Set.of(@dates.map(date => date.monday())).keys().sorted()
  live open_week = if @weeks.has(@chosen) { @chosen } else { @weeks.last() else @chosen }

  <div class="payday">
    <section class="panel weeks">
      <h2>"Weeks"</h2>
      <ul>
        for week in @weeks.reversed() key week {
          <WeekItem week={week} is_open={week == @open_week} on.open={@chosen = week}/>
        }
      </ul>
    </section>
    <Week key={@open_week} week={@open_week}/>
  </div>
}

view WeekItem(week: Date, is_open: Bool, on.open) {
  live totals = weekly.totals(books.accounts(week))

  <li>
    <button class="plain" aria-pressed={is_open} on.click={on.open()}>{locale.date(week)}</button>
    if @totals.due > 0 {
      <small>" {money(@totals.due)} due"</small>
    } else {
      <small class="muted">" Nothing due"</small>
    }
    if @totals.overpaid > 0 {
      <small class="danger">" {money(@totals.overpaid)} overpaid"</small>
    }
  </li>
}

view Week(week: Date) {
  live accounts = books.accounts(week)

  <div class="stack week">
    <section class="panel stack">
      <header>
        <h2>{words.week_title(week)}</h2>
        <div class="row buttons">
          <button on.click={downloads.save_week(week, @accounts)}>
            <Icon name={icons.download}/>"Download CSV"
          </button>
          <button on.click={dialogs.open(:week_slips(week))}>
            <Icon name={icons.receipt_text}/>"Pay slips"
          </button>
          <button
            class="primary"
            disabled={books.shows_sample or @accounts.all(account => account.figures.due == 0)}
            on.click={dialogs.open(:new_payment(week))}
          >
            "Record a payment"
          </button>
        </div>
      </header>
      if books.shows_sample { <p class="muted hint">"The sample day can't be paid."</p> }
      <WeekWarnings week={week}/>
      <LimitField week={week}/>
      <WeekTable accounts={@accounts}/>
    </section>
    <PaymentList week={week}/>
  </div>
}
