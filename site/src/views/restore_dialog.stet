// Lists what a restore would add, to tick and confirm.
import locale
import time { Date }
import widgets/dialog
import ../books
import ../harvest
import ../rules/day { Day }
import ../rules/ledger { Payment }
import ../rules/overtime { Limit }
import ../rules/payroll
import ../rules/restoring { LimitOffer, Offers }
import ./dialogs
import ./restore
import ./words { money }

pub view RestoreDialog(offers: Offers) {
  var answers = copy offers

  <dialog.AlertDialog aria-label="What to restore" on.close={dialogs.close()}>
    <form on.submit={restore.add_ticked(@answers)}>
      <h2>"What should be added?"</h2>
      <ul class="list">
        for i, offer in @answers.days key i {
          <Item checked={edit @answers.days[i].is_ticked}>
            <OfferedDay day={offer.day} same_as={offer.same_as}/>
          </Item>
        }
        for i, offer in @answers.payments key i {
          <Item checked={edit @answers.payments[i].is_ticked}>
            <OfferedPayment payment={offer.payment}/>
          </Item>
        }
        for i, offer in @answers.limits key i {
          if not offer.is_a_change() { continue }
          is_needed = @answers.needs_limit(offer.own.week)
          <Item
            checked={offer.is_ticked or is_needed}
            disabled={is_needed}
            on.change={@answers.limits[i].is_ticked = checked}
          >
            <OfferedLimit offer={offer} is_needed={is_needed}/>
          </Item>
        }
      </ul>
      <footer class="row">
        <button type="button" class="end" on.click={dialogs.close()}>"Cancel"</button>
        <button class="primary">"Restore"</button>
      </footer>
    </form>
  </dialog.AlertDialog>
}

view Item(children: view(), ...input) {
  <li><label><input type="checkbox" .../>children()</label></li>
}

view OfferedDay(day: Day, same_as: List<Date>) {
  live bins = day.tally.blocks.sum(block => day.tally.bins_in(block.id))
  live pay = payroll.totals(day.slips()).total

  <span class="offered">
    <b>{locale.date(day.date, :long)}</b>
    <span class="muted">" {words.bins(@bins)} "</span>
    <span>{money(@pay)}</span>
    if not same_as.is_empty() {
      dates = locale.list(same_as.map(date => locale.date(date, :long)))
      <small>" Everyone has the same bins and hours on {dates}."</small>
    }
    if harvest.unreadable.has("{day.date}") {
      <small>" It would replace the saved day that can't be read."</small>
    }
  </span>
}

view OfferedPayment(payment: Payment) {
  <span class="offered of-week">
    <b>"Payment for the week of {locale.date(payment.week, :long)}"</b>
    <span class="muted">" {locale.date(payment.paid_on)} "</span>
    <span>{money(payment.total())}</span>
    if payment.is_cancelled {
      <small>" It was cancelled, and won't count."</small>
    } else if not books.saved.payouts_for(payment.week).is_empty() {
      <small>" That week has another payment here, and both would count."</small>
    }
  </span>
}

view OfferedLimit(offer: LimitOffer, is_needed: Bool) {
  <span class="offered of-week">
    <b>"Overtime limit for the week of {locale.date(offer.own.week, :long)}"</b>
    <span class="muted">" {limit_text(offer.followed)} → "</span>
    <span>{limit_text(offer.own.limit)}</span>
    if is_needed { <small>" It comes with that week's payment."</small> }
  </span>
}

fn limit_text(limit: Limit) -> Text {
  if limit is :hours(hours) { hours.with_noun("hour", "hours") } else { "None" }
}
