import uuid
import ./example_days { september }

test "a week with nobody in it has just its headings" {
  expect for_week(september(21), []).lines() == [
    "Week of,Picker,Paid minutes,Days' pay,Overtime minutes,Overtime pay,Earned,Paid,Due,Overpaid",
  ]
}

test "a cancelled payment says so, and a name can't break a row or run as a formula" {
  payment = Payment {
    id: uuid.nil,
    week: september(21),
    paid_on: september(28),
    payouts: [
      Payout { picker: "Ruiz, Ana", amount: 1200 },
      Payout { picker: "=1+1", amount: 0.05 },
    ],
    is_cancelled: true,
  }

  expect for_payment(payment).lines() == [
    "Week of,Paid on,Picker,Amount,Status",
    `2026-09-21,2026-09-28,"Ruiz, Ana",1200.00,Cancelled`,
    `"2026-09-21","2026-09-28","'=1+1","0.05","Cancelled"`,
  ]
}
