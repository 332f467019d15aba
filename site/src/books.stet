// The payments and overtime limits that are saved in this browser. They're kept apart from the
// days, so no edit or Undo can reach them.
import locale
import storage
import time { Date }
import uuid
import ./harvest
import ./rules/day { Day }
import ./rules/ledger { Ledger, OwnLimit, Payment, Payout }
import ./rules/overtime { Limit }
import ./rules/paying
import ./rules/restoring { Offers }
import ./rules/weekly { Account }

// Each key starts with its week, which is then known even if the record can't be read.
live payments = storage.records<Payment>("payments", shows_notice: false)
live limits = storage.records<OwnLimit>("limits", shows_notice: false)

// A limit that's tried on the sample day isn't saved, or real weeks would follow it.
var sample_limits: List<OwnLimit> = []

pub live is_loading = @payments.is_loading or @limits.is_loading

pub live cannot_save =
  @payments.is_unavailable or @payments.has_failed or @limits.is_unavailable or @limits.has_failed

pub live unreadable_payments = @payments.unreadable.filter_map(key => Date.parse(key.cut(' ').0))
pub live unreadable_limits = @limits.unreadable.filter_map(key => Date.parse(key))

pub live saved = Ledger {
  payments: Map.of(@payments.all.values(), payment => (payment.id, copy payment)),
  limits: @limits.all.values(),
}

// The sample comes back once every day is deleted, and mustn't be set against real payments.
pub live shows_sample = harvest.is_sample and @payments.all.is_empty()
pub live current = if @shows_sample { Ledger { limits: @sample_limits } } else { @saved }
pub live days: List<Day> = if @shows_sample { harvest.days } else { harvest.saved_days }

// They're in order of name.
pub fn accounts(week: Date) -> List<Account> {
  var found = weekly.accounts(week, @days, @current)
  locale.sort_by(edit found, account => account.picker)
  found
}

// Returns false, and records nothing, unless each of these amounts is just what's due.
pub fn record(week: Date, ticked: [Payout]) -> Bool {
  if not paying.can_record(ticked, week, harvest.saved_days, @saved) { return false }
  if not @saved.has_own_limit(week) { set_limit(week, @saved.limit(week)) }
  id = uuid.v7_after(@saved.payments_for(week).last()?.id, Clock.now(), Random.bytes(16))
  payment = Payment { id, week, paid_on: harvest.today(), payouts: ticked, is_cancelled: false }
  @payments.set(key_of(payment), payment)
  true
}

pub fn cancel(payment: Payment) {
  @payments.change(key_of(payment), it => it.is_cancelled = true)
}

pub fn set_limit(week: Date, limit: Limit) {
  own = OwnLimit { week, limit }
  if @shows_sample { @sample_limits = [own] } else { @limits.set("{week}", own) }
}

// Adds the ticked payments and limits that still aren't here, and returns how many of each.
pub fn restore(offers: Offers) -> (Int, Int) {
  (new_payments, new_limits) = (offers.payments_to_add(@saved), offers.limits_to_add(@saved))
  for payment in new_payments { @payments.set(key_of(payment), payment) }
  for own in new_limits { @limits.set("{own.week}", own) }
  (new_payments.size, new_limits.size)
}

fn key_of(payment: Payment) -> Text { "{payment.week} {payment.id}" }
