// The steps of a restore: read the file, ask about what it offers, and add what's ticked.
import widgets/toasts
import ../books
import ../harvest
import ../rules/backup
import ../rules/restoring { Offers }
import ./dialogs

pub action start(file: File) {
  queue if running

  found = backup.parse(await Files.read_text(file) else "") else {
    toasts.show(
      "That file isn't a backup from this page, or it's damaged. Nothing was restored.",
      kind: :error,
    )
    return
  }

  offers = restoring.offers(found, harvest.saved_days, books.saved)
  is_empty_browser =
    books.shows_sample and harvest.unreadable.is_empty() and books.unreadable_payments.is_empty()
  if offers.has_choices() and not is_empty_browser {
    dialogs.open(:restore(offers))
  } else {
    add_ticked(offers)
  }
}

pub fn add_ticked(offers: Offers) {
  added = harvest.restore(offers)
  (payments, limits) = books.restore(offers)
  already_here = offers.days_in_file - added - offers.days.count(offer => not offer.is_ticked)
  left = if already_here > 0 { ", and left the {already_here} that you already had" } else { "" }
  var message = "Restored {added.with_noun("day", "days")}{left}."
  if payments > 0 {
    message += " Added {payments.with_noun("payment", "payments")}."
  }

  if limits > 0 {
    message += " Set the overtime limit for {limits.with_noun("week", "weeks")}."
  }

  toasts.show(message, kind: :success)
  dialogs.close()
}
