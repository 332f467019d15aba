// Which of a backup's days, payments and limits a restore adds. `here` is always what's saved and
// can be read.
import time { Date }
import ./amounts { BinShare }
import ./day { Day }
import ./ledger { Ledger, OwnLimit, Payment }
import ./overtime { Limit }
import ./spellings { name_key }

// `same_as` has the dates of the days here that this may be a copy of, from before a change of
// date.
pub data Offer { day: Day, same_as: List<Date>, is_ticked: Bool }

// Returns the days that a restore would add, by date.
pub fn offers(backed_up: [Day], here: [Day]) -> List<Offer> {
  claim is_permutation(
    result.map(offer => offer.day),
    backed_up.filter(day => here.all(other => other.date != day.date)),
  )

  missing = backed_up.filter(day => here.all(other => other.date != day.date))
  if missing.is_empty() { return [] }
  known = here.sorted_by(day => day.date).map(day => (day.date, work_by_picker(day)))
  missing.sorted_by(day => day.date).map(day => offer_for(day, known))
}

// Another tab may have added a day since the offers were made, so their dates are checked again.
pub fn to_add(offered: [Offer], here: [Day]) -> List<Day> {
  // No day that's here is replaced, and none is added that wasn't ticked.
  claim every day in result {
    here.all(other => other.date != day.date)
      and offered.any(offer => offer.is_ticked and offer.day == day)
  }

  // Every other ticked day is added.
  claim every offer in offered {
    if offer.is_ticked {
      result.has(offer.day) or here.any(other => other.date == offer.day.date)
    }
  }

  offered
    .filter(offer => offer.is_ticked and here.all(other => other.date != offer.day.date))
    .map(offer => offer.day)
}

pub data PaymentOffer { payment: Payment, is_ticked: Bool = true }

// `followed` is the limit that the week has here, from the week before.
pub data LimitOffer { own: OwnLimit, followed: Limit, is_ticked: Bool = true }

pub data LedgerOffers { payments: List<PaymentOffer>, limits: List<LimitOffer> }

pub fn ledger_offers(payments: [Payment], limits: [OwnLimit], here: Ledger) -> LedgerOffers {
  claim is_permutation(
    result.payments.map(offer => offer.payment),
    payments.filter(payment => not here.payments.has(payment.id)),
  )
  claim result.payments.all(offer => offer.is_ticked)

  LedgerOffers {
    payments: payments
      .filter(payment => not here.payments.has(payment.id))
      .sorted_by(payment => (payment.week, payment.paid_on))
      .map(payment => PaymentOffer { payment }),
    limits: limits
      .filter(own => not here.has_own_limit(own.week))
      .sorted_by(own => own.week)
      .map(own => LimitOffer { own, followed: here.limit(own.week) }),
  }
}

// There's no need to ask about a limit that its week follows already.
pub fn LimitOffer.is_a_change(self) -> Bool { @own.limit != @followed }

pub fn LedgerOffers.payments_to_add(self, here: Ledger) -> List<Payment> {
  // No payment that's here is replaced or added again, even one that has been cancelled since.
  claim every payment: Payment {
    result.has(payment)
      == (not here.payments.has(payment.id)
        and @payments.any(offer => offer.is_ticked and offer.payment == payment))
  }

  @payments
    .filter(offer => offer.is_ticked and not here.payments.has(offer.payment.id))
    .map(offer => offer.payment)
}

// A payment brings its week's limit, or that week would go on following the one before.
pub fn LedgerOffers.needs_limit(self, week: Date) -> Bool {
  @payments.any(offer => offer.is_ticked and offer.payment.week == week)
}

pub fn LedgerOffers.limits_to_add(self, here: Ledger) -> List<OwnLimit> {
  // No limit that's here is replaced.
  claim every own in result { here.limits.all(other => other.week != own.week) }

  @limits
    .filter(offer => offer.is_ticked or @needs_limit(offer.own.week))
    .map(offer => offer.own)
    .filter(own => not here.has_own_limit(own.week))
}

// The bins and minutes of everyone who has any, under the key of their name.
type Work = Map<Text, (BinShare, Int)>

fn offer_for(day: Day, known: [(Date, Work)]) -> Offer {
  claim identical(result.day, day)

  work = work_by_picker(day)
  same_as = known.filter(((_, other)) => not work.is_empty() and other == work).map(it => it.0)
  Offer { day, is_ticked: same_as.is_empty(), same_as }
}

fn work_by_picker(day: Day) -> Work {
  var work: Work = Map()
  for slip in day.slips().filter(it => it.bins() > 0 or it.pay.work_minutes > 0) {
    edit own = work.get_or_insert(name_key(slip.picker), (0, 0))
    own.0 += slip.bins()
    own.1 += slip.pay.work_minutes
  }

  work
}
