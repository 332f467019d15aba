// A week's payments, each of which opens to show who got what.
import icons { Icon }
import locale
import time { Date }
import widgets/dialog
import ../books
import ../rules/ledger { Payment }
import ./downloads
import ./words { money }

pub view PaymentList(week: Date) {
  live payments = books.current.payments_for(week)

  <section class="panel payments">
    <h2>"Payments"</h2>
    if @payments.is_empty() { <p class="muted">"None has been recorded for this week."</p> }
    for i, payment in @payments { <PaymentItem payment={payment} number={i + 1}/> }
  </section>
}

view PaymentItem(payment: Payment, number: Int) {
  <details>
    <summary>
      <span>
        <b>{money(payment.total())}</b>
        " to {payment.payouts.size.with_noun("picker", "pickers")} on {locale.date(payment.paid_on, :long)} "
        if payment.is_cancelled { <span class="badge danger">"Cancelled"</span> }
      </span>
    </summary>
    <ul>
      for payout in payment.payouts {
        <li>
          <span class="name">{payout.picker}</span>
          <span class="number">" {money(payout.amount)}"</span>
        </li>
      }
    </ul>
    <div class="row">
      <button class="small" on.click={downloads.save_payment(payment, number)}>
        <Icon name={icons.download}/>"Download its CSV"
      </button>
      if not payment.is_cancelled {
        <button class="small" on.click={ask_to_cancel(payment)}>"Cancel this payment"</button>
      }
    </div>
  </details>
}

action ask_to_cancel(payment: Payment) {
  skip if running

  is_sure = await dialog.confirm(
    "Cancel the payment of {money(payment.total())}?",
    detail: "It will stay listed as cancelled, and no longer count as paid. This can't be undone.",
    accept: "Cancel the payment",
    decline: "Keep it",
    is_destructive: true,
  )
  if is_sure { books.cancel(payment) }
}
