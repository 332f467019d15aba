import test_tabs { css, wait }
import ../helpers { go_to }
import ../payday_steps {
  cancel_payment, correct_tuesday, open_payday, open_payment, pay_in_full, payments, undo_on_tally,
  weeks,
}
import ../rules/example_days { usual_days }

with test_tabs

test "each payment keeps its own date and amounts, whatever is corrected afterward" {
  tab = open_payday(usual_days())
  expect tab.is_visible("None has been recorded for this week.")
  pay_in_full(tab)
  wait(48h)
  correct_tuesday(tab)
  pay_in_full(tab)
  undo_on_tally(tab)
  expect payments(tab)
    == ["$2,227.50 to 2 pickers on March 1, 2027", "$34.38 to 1 picker on March 3, 2027"]
  open_payment(tab, "$2,227.50")
  expect tab.texts(css(".payments li")) == ["Kai $1,237.50", "Noor $990.00"]
}

test "a payment isn't cancelled until that's confirmed" {
  tab = open_payday(usual_days())
  pay_in_full(tab)
  open_payment(tab, "$2,227.50")
  tab.click("Cancel this payment")
  tab.click("Keep it")
  expect weeks(tab) == ["Sep 21, 2026 Nothing due"]
}

test "a cancelled payment stays listed, and no longer counts" {
  tab = open_payday(usual_days())
  pay_in_full(tab)
  correct_tuesday(tab)
  pay_in_full(tab)
  cancel_payment(tab, "$2,227.50")
  expect not tab.is_visible("Cancel this payment")
  wait(1s)
  tab.reload()
  go_to(tab, "Payday")
  expect payments(tab)
    == ["$2,227.50 to 2 pickers on March 1, 2027 Cancelled", "$34.38 to 1 picker on March 1, 2027"]
  expect weeks(tab) == ["Sep 21, 2026 $2,200.50 due"]
}

test "the week's table downloads as a CSV, and so does each payment" {
  tab = open_payday(usual_days())
  pay_in_full(tab)
  correct_tuesday(tab)
  tab.click("Download CSV")
  open_payment(tab, "$2,227.50")
  tab.click("Download its CSV")
  files = tab.downloads()
  expect files.map(file => file.name) == ["week-2026-09-21.csv", "week-2026-09-21-payment-1.csv"]
  expect files[0].text().lines()[1..] == [
    "2026-09-21,Kai,3000,1156.25,600,115.63,1271.88,1237.50,34.38,0.00",
    "2026-09-21,Noor,2940,882.00,540,81.00,963.00,990.00,0.00,27.00",
  ]
  expect files[1].text().lines()[1..]
    == ["2026-09-21,2027-03-01,Kai,1237.50,Paid", "2026-09-21,2027-03-01,Noor,990.00,Paid"]
}
