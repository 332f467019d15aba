// The list of who's due something for a week, from which a payment is recorded.
import locale
import time { Date }
import widgets/dialog
import widgets/toasts
import ../books
import ../harvest
import ../rules/amounts { Money }
import ../rules/ledger { Payout }
import ../rules/paying
import ../rules/spellings { name_key }
import ./dialogs
import ./week_warnings { WeekWarnings }
import ./words { money }

pub view PaymentForm(week: Date) {
  // The list doesn't follow other tabs, or an amount could change just as it was confirmed.
  var listed = owed_for(week)
  var unticked = Set<Text>()
  var was_stale = false
  live ticked = @listed.filter(payout => not @unticked.has(name_key(payout.picker)))
  live total = @ticked.sum(payout => Money(payout.amount))

  fn tick(picker: Str, is_ticked: Bool) {
    if is_ticked {
      _ = @unticked.swap_remove(name_key(picker))
    } else {
      @unticked.add(name_key(picker))
    }
  }

  fn confirm() {
    if books.record(week, @ticked) {
      toasts.show("Recorded a payment of {money(@total)}.", kind: :success)
      dialogs.close()
    } else {
      (@listed, @was_stale) = (owed_for(week), true)
    }
  }

  <dialog.AlertDialog class="payment" aria-label="New payment" on.close={dialogs.close()}>
    <form on.submit={confirm()}>
      <h2>"Pay the week of {locale.date(week, :long)}"</h2>
      if @was_stale {
        // This takes the form's place, so that a double click can't confirm amounts unseen.
        <p class="alert danger" role="alert">
          "Nothing was recorded, since the week was paid or changed while this list was open, perhaps in another tab."
          if @listed.is_empty() { " Nobody is due anything now." }
        </p>
        if not @listed.is_empty() {
          <button type="button" on.click={@was_stale = false}>"Show the new amounts"</button>
        }
      } else {
        <div class="stack choices">
          <WeekWarnings week={week}/>
          <label>
            <input
              type="checkbox"
              checked={@ticked.size == @listed.size}
              on.change={for payout in @listed { tick(payout.picker, checked) }}
            />
            "Everyone"
          </label>
          <ul class="list">
            for payout in @listed {
              <li>
                <label>
                  <input
                    type="checkbox"
                    checked={@ticked.has(payout)}
                    on.change={tick(payout.picker, checked)}
                  />
                  <span class="name">{payout.picker}</span>
                  <span class="number">" {money(payout.amount)}"</span>
                </label>
              </li>
            }
          </ul>
        </div>
        <p class="to-pay">
          <b>{money(@total)}</b>" to {@ticked.size.with_noun("picker", "pickers")}"
        </p>
      }
      <footer class="row">
        <button type="button" class="end" on.click={dialogs.close()}>"Cancel"</button>
        <button class="primary" disabled={@was_stale or @ticked.is_empty()}>"Confirm"</button>
      </footer>
    </form>
  </dialog.AlertDialog>
}

fn owed_for(week: Date) -> List<Payout> {
  var owed = paying.owed(week, harvest.saved_days, books.saved)
  locale.sort_by(edit owed, payout => payout.picker)
  owed
}
