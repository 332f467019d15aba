import icons { Icon }
import locale
import time { Date }
import uploads { FileButton }
import widgets/dialog
import widgets/toasts
import ../books
import ../harvest
import ../rules/backup
import ../rules/day { Day }
import ../rules/ledger { Payment }
import ../rules/overtime { Limit }
import ../rules/payroll
import ../rules/restoring { LedgerOffers, LimitOffer, Offer }
import ./dialogs
import ./downloads
import ./words { money }

pub view BackupDialog() {
  live unsound = harvest.days.filter(day => not backup.is_sound(day)).map(day => day.date).sorted()

  <dialog.Dialog aria-label="Backup" on.close={dialogs.close()}>
    <div class="stack">
      <h2>"Back up or restore"</h2>
      <p>
        "Your days, payments and overtime limits are kept in this browser alone. A backup has all of them, to keep safe or to take to another device."
      </p>
      <p>"Restoring one offers those that aren't here, and leaves those that are."</p>
      if not @unsound.is_empty() {
        dates = locale.list(@unsound.map(date => locale.date(date, :month_and_day)))
        <p class="alert danger">
          "A backup can't be restored until the names on {dates} are put right."
        </p>
      }
      if not harvest.unreadable.is_empty() {
        <p class="alert warning">
          "A backup leaves out {locale.list(harvest.unreadable)}, which can't be read. Restoring one can replace any such day that it has."
        </p>
      }
      if not books.unreadable_payments.is_empty() or not books.unreadable_limits.is_empty() {
        <p class="alert warning">
          "A backup leaves out the payments or limits here that can't be read. Restoring one can replace any that it has."
        </p>
      }
      <div class="row">
        <button
          class="primary"
          disabled={books.shows_sample}
          on.click={downloads.save_backup(harvest.saved_days, books.saved)}
        >
          <Icon name={icons.download}/>"Download a backup"
        </button>
        <FileButton accept=".json" multiple={false} on.files={for file in value { restore(file) }}>
          "Restore a backup"
        </FileButton>
        <button class="end" on.click={dialogs.close()}>"Close"</button>
      </div>
    </div>
  </dialog.Dialog>
}

action restore(file: File) {
  queue if running

  found = backup.parse(await Files.read_text(file) else "") else {
    toasts.show(
      "That file isn't a backup from this page, or it's damaged. Nothing was restored.",
      kind: :error,
    )
    return
  }

  days = found.apple_picking_days
  offers = harvest.offers(days)
  ledger_offers = restoring.ledger_offers(found.payments, found.limits, books.saved)
  is_empty_browser =
    books.shows_sample and harvest.unreadable.is_empty() and books.unreadable_payments.is_empty()
  has_choices = not offers.is_empty()
    or not ledger_offers.payments.is_empty()
    or ledger_offers.limits.any(offer => offer.is_a_change())
  if has_choices and not is_empty_browser {
    dialogs.open(:restore(offers, ledger_offers, days.size))
  } else {
    add_ticked(offers, ledger_offers, days.size)
  }
}

fn add_ticked(offers: [Offer], ledger_offers: LedgerOffers, days_in_file: Int) {
  added = harvest.restore(offers)
  (payments, limits) = books.restore(ledger_offers)
  already_here = days_in_file - added - offers.count(offer => not offer.is_ticked)
  left = if already_here > 0 { ", and left the {already_here} that you already had" } else { "" }
  var message = "Restored {added.with_noun("day", "days")}{left}."
  if payments > 0 {
    message += " Added {payments.with_noun("payment", "payments")}."
  }

  if limits > 0 {
    message += " Set the overtime limit for {limits.with_noun("week", "weeks")}."
  }

  toasts.show(message, kind: :success)
  dialogs.close()
}

pub view RestoreDialog(offers: List<Offer>, ledger_offers: LedgerOffers, days_in_file: Int) {
  var answers = copy offers
  var ledger_answers = copy ledger_offers

  <dialog.AlertDialog aria-label="What to restore" on.close={dialogs.close()}>
    <form on.submit={add_ticked(@answers, @ledger_answers, days_in_file)}>
      <h2>"What should be added?"</h2>
      <ul class="list">
        for i, offer in @answers key i {
          <li>
            <label>
              <input type="checkbox" checked={edit @answers[i].is_ticked}/>
              <OfferedDay day={offer.day} same_as={offer.same_as}/>
            </label>
          </li>
        }
        <LedgerItems offers={edit @ledger_answers}/>
      </ul>
      <footer class="row">
        <button type="button" class="end" on.click={dialogs.close()}>"Cancel"</button>
        <button class="primary">"Restore"</button>
      </footer>
    </form>
  </dialog.AlertDialog>
}

view OfferedDay(day: Day, same_as: List<Date>) {
  live bins = day.tally.blocks.sum(block => day.tally.bins_in(block.id))
  live pay = payroll.totals(day.slips()).total

  <span class="offered">
    <b>{locale.date(day.date, :long)}</b>
    <span class="muted">" {words.bins(@bins)} "</span>
    <span>{money(@pay)}</span>
    if not same_as.is_empty() {
      dates = locale.list(same_as.map(date => locale.date(date, :long)))
      <small>" Everyone has the same bins and hours on {dates}."</small>
    }
    if harvest.unreadable.has("{day.date}") {
      <small>" It would replace the saved day that can't be read."</small>
    }
  </span>
}

view LedgerItems(edit offers: LedgerOffers) {
  for i, offer in @offers.payments key i {
    <li>
      <label>
        <input type="checkbox" checked={edit @offers.payments[i].is_ticked}/>
        <OfferedPayment payment={offer.payment}/>
      </label>
    </li>
  }
  for i, offer in @offers.limits key i {
    if not offer.is_a_change() { continue }
    is_needed = @offers.needs_limit(offer.own.week)
    <li>
      <label>
        <input
          type="checkbox"
          checked={offer.is_ticked or is_needed}
          disabled={is_needed}
          on.change={@offers.limits[i].is_ticked = checked}
        />
        <OfferedLimit offer={offer} is_needed={is_needed}/>
      </label>
    </li>
  }
}

view OfferedPayment(payment: Payment) {
  <span class="offered of-week">
    <b>"Payment for the week of {locale.date(payment.week, :long)}"</b>
    <span class="muted">" {locale.date(payment.paid_on)} "</span>
    <span>{money(payment.total())}</span>
    if payment.is_cancelled {
      <small>" It was cancelled, and won't count."</small>
    } else if not books.saved.payouts_for(payment.week).is_empty() {
      <small>" That week has another payment here, and both would count."</small>
    }
  </span>
}

view OfferedLimit(offer: LimitOffer, is_needed: Bool) {
  <span class="offered of-week">
    <b>"Overtime limit for the week of {locale.date(offer.own.week, :long)}"</b>
    <span class="muted">" {limit_text(offer.followed)} → "</span>
    <span>{limit_text(offer.own.limit)}</span>
    if is_needed { <small>" It comes with that week's payment."</small> }
  </span>
}

fn limit_text(limit: Limit) -> Text {
  if limit is :hours(hours) { hours.with_noun("hour", "hours") } else { "None" }
}
