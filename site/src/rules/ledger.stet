// What has been paid for each week, and each week's overtime limit. A week is known by its Monday.
import json { Json }
import time { Date }
import uuid { Uuid }
import ./amounts { Money }
import ./overtime { Limit }
import ./spellings { name_key }

pub type Amount = Money where it > 0

// What one picker got. The name is spelled as it was when they were paid.
pub data Payout { key picker: Text, amount: Amount }

// Ids sort in the order in which their payments were recorded.
pub data Payment {
  key id: Uuid,
  week: Date,
  paid_on: Date,
  payouts: List<Payout>,
  is_cancelled: Bool,
}

pub Payment is Json

// A week has one of these once its limit has been set, or a payment has been recorded for it.
pub data OwnLimit { key week: Date, limit: Limit }
pub OwnLimit is Json

// The payments are kept by id, so that none can be here twice.
pub data Ledger { payments: Map<Uuid, Payment> = Map(), limits: List<OwnLimit> = [] }

pub fn Payment.total(self) -> Money { @payouts.sum(payout => Money(payout.amount)) }

pub fn Ledger.has_own_limit(self, week: Date) -> Bool { @limits.any(own => own.week == week) }

pub fn Ledger.limit(self, week: Date) -> Limit {
  // It's that of the latest week up to this one that has its own, and 40 if there's no such week.
  claim if @limits.all(own => own.week > week) {
    result == :hours(40)
  } else {
    any own in @limits {
      own.week <= week
        and result == own.limit
        and @limits.all(other => other.week <= own.week or other.week > week)
    }
  }

  @limits.filter(own => own.week <= week).max_by(own => own.week)?.limit else :hours(40)
}

// This has the cancelled ones too, and the oldest comes first.
pub fn Ledger.payments_for(self, week: Date) -> List<Payment> {
  claim is_permutation(result, @payments.values().filter(payment => payment.week == week))

  @payments.values()
    .filter(payment => payment.week == week)
    .sorted_by(payment => (payment.id.high, payment.id.low))
}

// Returns all that counts as paid for the week.
pub fn Ledger.payouts_for(self, week: Date) -> List<Payout> {
  claim every who: Text { cents_for(result, who) == cents_paid(week, self, who) }

  payments = @payments.values()
  var found = List<Payout>()
  for done, payment in payments {
    invariant every who: Text {
      cents_for(found, who) == payments[..done].sum(it => cents_counted(it, week, who))
    }

    if payment.week == week and not payment.is_cancelled { found.extend(payment.payouts) }
  }

  found
}

// In each of these, `who` is the key of a picker's name.
pub spec fn cents_paid(week: Date, ledger: Ledger, who: Str) -> Int {
  ledger.payments.values().sum(it => cents_counted(it, week, who))
}

spec fn cents_counted(payment: Payment, week: Date, who: Str) -> Int {
  if payment.week == week and not payment.is_cancelled {
    cents_for(payment.payouts, who)
  } else {
    0
  }
}

pub spec fn cents_for(payouts: [Payout], who: Str) -> Int {
  payouts.sum(it => if name_key(it.picker) == who { it.amount.units } else { 0 })
}
