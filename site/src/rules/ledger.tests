import ./example_days { september }

fn week(number: Int) -> Date {
  september(7).plus_days(7 * number) else panic("that's a date")
}

test "a week follows the one before until it has its own limit, and at first that's 40" {
  ledger = Ledger {
    limits: [
      OwnLimit { week: week(3), limit: :unlimited },
      OwnLimit { week: week(1), limit: :hours(48) },
    ],
  }

  expect List.filled_by(5, number => ledger.limit(week(number)))
    == [:hours(40), :hours(48), :hours(48), :unlimited, :unlimited]
}

test "a week lists its own payments in order, and counts those that aren't cancelled" {
  var ledger = Ledger {}
  for (order, number, is_cancelled) in [(3, 1, false), (1, 1, true), (2, 2, false)] {
    id = Uuid { high: u64(order), low: 0 }
    payouts: List<Payout> = [Payout { picker: "Kai", amount: Money.units(order) }]
    ledger.payments[id] = Payment {
      id,
      week: week(number),
      paid_on: week(4),
      payouts,
      is_cancelled,
    }
  }

  expect ledger.payments_for(week(1)).map(payment => payment.total()) == [0.01, 0.03]
  expect ledger.payouts_for(week(1)) == [Payout { picker: "Kai", amount: 0.03 }]
}
