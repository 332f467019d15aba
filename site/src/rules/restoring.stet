// Which of a backup's days, payments and limits a restore adds. `here` is always what's saved and
// can be read.
import time { Date }
import ./amounts { BinShare }
import ./backup { Backup }
import ./day { Day }
import ./ledger { Ledger, OwnLimit, Payment }
import ./overtime { Limit }
import ./spellings { name_key }

// `same_as` has the dates of the days here that this may be a copy of, from before a change of
// date.
pub data DayOffer { day: Day, same_as: List<Date>, is_ticked: Bool }

pub data PaymentOffer { payment: Payment, is_ticked: Bool = true }

// `followed` is the limit that the week has here, from the week before.
pub data LimitOffer { own: OwnLimit, followed: Limit, is_ticked: Bool = true }

// One restore that's waiting to be confirmed: all that its file has and isn't here, by date.
pub data Offers {
  days: List<DayOffer>,
  payments: List<PaymentOffer>,
  limits: List<LimitOffer>,
  days_in_file: Int,
}

pub fn offers(file: Backup, days_here: [Day], ledger_here: Ledger) -> Offers {
  claim is_permutation(
    result.days.map(offer => offer.day),
    file.apple_picking_days.filter(day => days_here.all(other => other.date != day.date)),
  )
  claim is_permutation(
    result.payments.map(offer => offer.payment),
    file.payments.filter(payment => not ledger_here.payments.has(payment.id)),
  )
  claim result.payments.all(offer => offer.is_ticked)

  Offers {
    days: day_offers(file.apple_picking_days, days_here),
    payments: payment_offers(file.payments, ledger_here),
    limits: limit_offers(file.limits, ledger_here),
    days_in_file: file.apple_picking_days.size,
  }
}

fn day_offers(backed_up: [Day], here: [Day]) -> List<DayOffer> {
  claim is_permutation(
    result.map(offer => offer.day),
    backed_up.filter(day => here.all(other => other.date != day.date)),
  )

  missing = backed_up.filter(day => here.all(other => other.date != day.date))
  if missing.is_empty() { return [] }
  known = here.sorted_by(day => day.date).map(day => (day.date, work_by_picker(day)))
  missing.sorted_by(day => day.date).map(day => offer_for(day, known))
}

fn payment_offers(backed_up: [Payment], here: Ledger) -> List<PaymentOffer> {
  backed_up
    .filter(payment => not here.payments.has(payment.id))
    .sorted_by(payment => (payment.week, payment.paid_on))
    .map(payment => PaymentOffer { payment })
}

fn limit_offers(backed_up: [OwnLimit], here: Ledger) -> List<LimitOffer> {
  backed_up
    .filter(own => not here.has_own_limit(own.week))
    .sorted_by(own => own.week)
    .map(own => LimitOffer { own, followed: here.limit(own.week) })
}

// There's no need to ask about a limit that its week follows already.
pub fn LimitOffer.is_a_change(self) -> Bool { @own.limit != @followed }

pub fn Offers.has_choices(self) -> Bool {
  not @days.is_empty() or not @payments.is_empty() or @limits.any(offer => offer.is_a_change())
}

// Another tab may have saved something since the offers were made, so this and the others that say
// what to add look again at what's here.
pub fn Offers.days_to_add(self, here: [Day]) -> List<Day> {
  // No day that's here is replaced, and none is added that wasn't ticked.
  claim every day in result {
    here.all(other => other.date != day.date)
      and @days.any(offer => offer.is_ticked and offer.day == day)
  }

  // Every other ticked day is added.
  claim every offer in @days {
    if offer.is_ticked {
      result.has(offer.day) or here.any(other => other.date == offer.day.date)
    }
  }

  @days
    .filter(offer => offer.is_ticked and here.all(other => other.date != offer.day.date))
    .map(offer => offer.day)
}

pub fn Offers.payments_to_add(self, here: Ledger) -> List<Payment> {
  // No payment that's here is replaced or added again, even one that has been cancelled since.
  claim every payment: Payment {
    result.has(payment)
      == (not here.payments.has(payment.id)
        and @payments.any(offer => offer.is_ticked and offer.payment == payment))
  }

  @payments
    .filter(offer => offer.is_ticked and not here.payments.has(offer.payment.id))
    .map(offer => offer.payment)
}

// A payment brings its week's limit, or that week would go on following the one before.
pub fn Offers.needs_limit(self, week: Date) -> Bool {
  @payments.any(offer => offer.is_ticked and offer.payment.week == week)
}

pub fn Offers.limits_to_add(self, here: Ledger) -> List<OwnLimit> {
  // No limit that's here is replaced.
  claim every own in result { here.limits.all(other => other.week != own.week) }

  @limits
    .filter(offer => offer.is_ticked or @needs_limit(offer.own.week))
    .map(offer => offer.own)
    .filter(own => not here.has_own_limit(own.week))
}

// The bins and minutes of everyone who has any, under the key of their name.
type Work = Map<Text, (BinShare, Int)>

fn offer_for(day: Day, known: [(Date, Work)]) -> DayOffer {
  claim identical(result.day, day)

  work = work_by_picker(day)
  same_as = known.filter(((_, other)) => not work.is_empty() and other == work).map(it => it.0)
  DayOffer { day, is_ticked: same_as.is_empty(), same_as }
}

fn work_by_picker(day: Day) -> Work {
  var work: Work = Map()
  for slip in day.slips().filter(it => it.bins() > 0 or it.pay.work_minutes > 0) {
    edit own = work.get_or_insert(name_key(slip.picker), (0, 0))
    own.0 += slip.bins()
    own.1 += slip.pay.work_minutes
  }

  work
}
