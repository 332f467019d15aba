// What a payment for a week may hold.
import time { Date }
import ./day { Day }
import ./ledger { Ledger, Payment, Payout, cents_for, cents_paid }
import ./spellings { name_key }
import ./weekly { cents_earned }

// Returns everyone who's due something for the week, with the amount.
pub fn owed(week: Date, days: [Day], ledger: Ledger) -> List<Payout> {
  claim are_owed(result, week, days, ledger)
  claim every who: Text {
    if cents_owed(week, days, ledger, who) > 0 { result.any(it => name_key(it.picker) == who) }
  }

  weekly.accounts(week, days, ledger)
    .filter(account => account.figures.due > 0)
    .map(account => Payout { picker: account.picker, amount: account.figures.due })
}

// `ticked` are the amounts that the supervisor saw, and the week may have changed since.
pub fn can_record(ticked: [Payout], week: Date, days: [Day], ledger: Ledger) -> Bool {
  claim if result { are_owed(ticked, week, days, ledger) }

  // Any choice of those who are owed can be paid.
  claim result
    == (ticked.size > 0
      and ticked.all_distinct(it => it.picker)
      and ticked.all(it => owed(week, days, ledger).has(it)))

  now = owed(week, days, ledger)
  not ticked.is_empty()
    and Set.of(ticked.map(it => it.picker)).size == ticked.size
    and ticked.all(it => now.has(it))
}

// A payment counts once, for its own pickers and week, and not at all if it's cancelled. So however
// large it is, it takes nothing from what's owed to anyone else, or for any other week.
pub proof fn counts_once(
  payment: Payment,
  week: Date,
  days: [Day],
  before: Ledger,
  after: Ledger,
  who: Text,
) {
  require identical(after.payments.values(), before.payments.values() + [payment])
  require after.limit(week) == before.limit(week)
  claim cents_owed(week, days, after, who)
    == cents_owed(week, days, before, who)
      - if payment.week == week and not payment.is_cancelled {
        cents_for(payment.payouts, who)
      } else {
        0
      }
}

// Whether each of these pickers comes once, with what they've earned less what they've been paid.
spec fn are_owed(payouts: [Payout], week: Date, days: [Day], ledger: Ledger) -> Bool {
  payouts.all_distinct(it => name_key(it.picker))
    and payouts.all(it => it.amount.units == cents_owed(week, days, ledger, name_key(it.picker)))
}

// This is negative for someone who's overpaid. `who` is the key of their name.
pub spec fn cents_owed(week: Date, days: [Day], ledger: Ledger, who: Str) -> Int {
  cents_earned(week, days, ledger.limit(week), who) - cents_paid(week, ledger, who)
}
