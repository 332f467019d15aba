// What has been paid for each week, and each week's overtime limit. A week is known by its Monday.
import json { Json }
import time { Date }
import uuid { Uuid }
import ./amounts { Money }
import ./overtime { Limit }

pub type Amount = Money where it > 0

// What one picker got. The name is spelled as it was when they were paid.
pub data Payout { key picker: Text, amount: Amount }

// Ids sort in the order in which their payments were recorded.
pub data Payment {
  key id: Uuid,
  week: Date,
  paid_on: Date,
  payouts: List<Payout>,
  is_cancelled: Bool,
}

pub Payment is Json

// A week has one of these once its limit has been set, or a payment has been recorded for it.
pub data OwnLimit { key week: Date, limit: Limit }
pub OwnLimit is Json

// The payments are kept by id, so that none can be here twice.
pub data Ledger { payments: Map<Uuid, Payment> = Map(), limits: List<OwnLimit> = [] }

pub fn Payment.total(self) -> Money { @payouts.sum(payout => Money(payout.amount)) }

pub fn Ledger.has_own_limit(self, week: Date) -> Bool { @limits.any(own => own.week == week) }

pub fn Ledger.limit(self, week: Date) -> Limit {
  // It's that of the latest week up to this one that has its own, and 40 if there's no such week.
  claim if @limits.all(own => own.week > week) {
    result == :hours(40)
  } else {
    any own in @limits {
      own.week <= week
        and result == own.limit
        and @limits.all(other => other.week <= own.week or other.week > week)
    }
  }

  @limits.filter(own => own.week <= week).max_by(own => own.week)?.limit else :hours(40)
}

// This has the cancelled ones too, and the oldest comes first.
pub fn Ledger.payments_for(self, week: Date) -> List<Payment> {
  claim is_permutation(result, @payments.values().filter(payment => payment.week == week))

  @payments.values()
    .filter(payment => payment.week == week)
    .sorted_by(payment => (payment.id.high, payment.id.low))
}

// Returns all that counts as paid for the week.
pub fn Ledger.payouts_for(self, week: Date) -> List<Payout> {
  @payments.values()
    .filter(payment => payment.week == week and not payment.is_cancelled)
    .flat_map(payment => payment.payouts)
}
