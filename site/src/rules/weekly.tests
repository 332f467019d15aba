import uuid
import ./example_days { day_of, september, usual_day, usual_days, with_standby }
import ./ledger { Payment }

fn paid(payouts: List<Payout>) -> Ledger {
  (id, week) = (uuid.nil, september(21))
  var ledger = Ledger {}
  ledger.payments[id] = Payment { id, week, paid_on: week, payouts, is_cancelled: false }
  ledger
}

fn balances(found: [Account]) -> List<(Text, Money, Money, Money)> {
  found.map(it => (it.picker, it.figures.earned, it.figures.due, it.figures.overpaid))
}

test "a week runs from Monday to Sunday, and its paid hours have the breaks in them" {
  days = usual_days() + [usual_day(20), day_of(27, [("Kai", 7, 450)]), usual_day(28)]
  expect accounts(september(21), days, Ledger {})[0].figures == Figures {
    paid_minutes: 57 * 60 + 50,
    days_pay: 1344.34,
    overtime_minutes: 17 * 60 + 50,
    overtime_pay: 207.27,
    earned: 1551.61,
    paid: 0,
    due: 1551.61,
    overpaid: 0,
  }
}

test "an overpayment comes out of neither another picker's pay nor another week" {
  var days = usual_days() + [day_of(28, [("Noor", 4, 480)])]
  days[1] = day_of(22, [("Kai", 7, 480), ("Noor", 4, 420)])
  ledger = paid([Payout { picker: "Kai", amount: 1237.50 }, Payout { picker: "Noor", amount: 990 }])
  first = accounts(september(21), days, ledger)
  expect balances(first) == [("Kai", 1271.88, 34.38, 0), ("Noor", 963, 0, 27)]
  expect totals(first).due == 34.38 and totals(first).overpaid == 27
  expect balances(accounts(september(28), days, ledger)) == [("Noor", 150, 150, 0)]
}

test "everyone who worked or was paid has one account, under their latest spelling" {
  days = [day_of(22, [("KAI", 1, 0), ("Away", 0, 0)]), day_of(21, [("Kai", 1, 0), ("kai", 1, 0)])]
  ledger = paid([Payout { picker: "kAi", amount: 30 }, Payout { picker: "Gone", amount: 5 }])
  expect balances(accounts(september(21), days, ledger)) == [("KAI", 90, 60, 0), ("Gone", 0, 0, 5)]
}

test "standby counts in paid hours and days' pay, and so towards overtime" {
  var days = usual_days()
  days[2] = with_standby(days[2], 120, 15)
  ledger = paid([Payout { picker: "Kai", amount: 1237.50 }])
  expect accounts(september(21), days, ledger)[0].figures == Figures {
    paid_minutes: 52 * 60,
    days_pay: 1155,
    overtime_minutes: 12 * 60,
    overtime_pay: 133.27,
    earned: 1288.27,
    paid: 1237.50,
    due: 50.77,
    overpaid: 0,
  }
}
