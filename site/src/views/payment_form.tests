import test_tabs { BrowserTab, css, open_tab, wait }
import ../helpers { answer_delete, fill, go_to, start_day, store_days, ticked }
import ../payday_steps {
  correct_tuesday, open_payday, pay_in_full, payments, undo_on_tally, week_rows, weeks,
}
import ../rules/example_days { day_of, usual_day, usual_days }

with test_tabs

fn open_second_tab() -> BrowserTab {
  tab = open_tab("/")
  go_to(tab, "Payday")
  tab
}

test "a correction leaves one picker due and another overpaid, and a further payment settles it" {
  tab = open_payday(usual_days() + [day_of(28, [("Noor", 4, 480)])])
  tab.click("Sep 21, 2026")
  pay_in_full(tab)
  expect weeks(tab)[1] == "Sep 21, 2026 Nothing due" and tab.is_disabled("Record a payment")

  correct_tuesday(tab)
  expect week_rows(tab) == [
    "Kai 50:00 $1,156.25 10:00 $115.63 $1,271.88 $1,237.50 $34.38 –",
    "Noor 49:00 $882.00 9:00 $81.00 $963.00 $990.00 – $27.00",
    "Total 99:00 $2,038.25 19:00 $196.63 $2,234.88 $2,227.50 $34.38 $27.00",
  ]
  expect weeks(tab)[1] == "Sep 21, 2026 $34.38 due $27.00 overpaid"

  tab.click("Record a payment")
  expect tab.texts(css("dialog li")) == ["Kai $34.38"]
  tab.click("Confirm")
  expect weeks(tab) == ["Sep 28, 2026 $150.00 due", "Sep 21, 2026 Nothing due $27.00 overpaid"]

  undo_on_tally(tab)
  expect week_rows(tab)[0] == "Kai 50:00 $1,125.00 10:00 $112.50 $1,237.50 $1,271.88 – $34.38"
}

test "someone who's unticked stays due" {
  tab = open_payday(usual_days()[..2])
  tab.click("Record a payment")
  expect ticked(tab) == ["Kai $375.00", "Noor $300.00"]
  for label in ticked(tab) { tab.click(label) }
  expect tab.is_disabled("Confirm")
  tab.click("Noor $300.00")
  expect tab.texts(css(".to-pay")) == ["$300.00 to 1 picker"]
  tab.click("Confirm")
  expect week_rows(tab)[..2] == [
    "Kai 16:40 $375.00 0:00 $0.00 $375.00 $0.00 $375.00 –",
    "Noor 16:40 $300.00 0:00 $0.00 $300.00 $300.00 – –",
  ]

  store_days(tab, usual_days()[2..])
  wait(1s)
  tab.click("Record a payment")
  expect ticked(tab) == ["Kai $1,237.50", "Noor $690.00"]
}

test "the list names days that have warnings or can't be read, and nothing stops the payment" {
  var days = [day_of(20, [("Kai", 6, 0)])] + usual_days()
  days[3].add_receipt("", 1, 9)
  days[4] = day_of(24, [("Kai", 6, 0), ("Noor", 4, 480)])
  tab = open_payday(days)
  for date in ["2026-09-27", "2026-09-28"] { tab.store_file("days/{date}", "nonsense".bytes) }
  wait(1s)
  tab.click("Record a payment")
  expect tab.texts(css("dialog .alert")) == [
    "There are entries to check on Thursday, September 24, 2026.",
    "This leaves out Sunday, September 27, 2026, which can't be read.",
  ]

  tab.click("Confirm")
  expect weeks(tab)
    == ["Sep 28, 2026 Nothing due", "Sep 21, 2026 Nothing due", "Sep 14, 2026 $180.00 due"]
}

test "the list warns of a payment that can't be read" {
  tab = open_payday(usual_days())
  tab.store_file("payments/2026-09-21 1", "nonsense".bytes)
  wait(1s)
  tab.click("Record a payment")
  expect tab.has_text(css("dialog .alert"), "what's shown as due may have been paid")
}

test "a paid week keeps the limit that it followed, and later weeks follow that" {
  tab = open_payday(usual_days() + [day_of(28, [("Noor", 4, 480)])])
  tab.click("Sep 21, 2026")
  fill(tab, "Overtime limit", "48")
  tab.click("Sep 28, 2026")
  expect tab.value("Overtime limit") == "48"
  pay_in_full(tab)
  tab.click("Sep 21, 2026")
  fill(tab, "Overtime limit", "")
  wait(1s)
  tab.reload()
  go_to(tab, "Payday")
  expect weeks(tab) == ["Sep 28, 2026 Nothing due", "Sep 21, 2026 $2,025.00 due"]
  expect tab.value("Overtime limit") == "48"

  start_day(tab, "2026-10-05")
  go_to(tab, "Payday")
  expect tab.is_visible("Week of October 5, 2026") and tab.value("Overtime limit") == "48"
}

test "a week that another tab has paid isn't paid again, even a moment later" {
  first = open_payday(usual_days())
  second = open_second_tab()
  first.click("Record a payment")
  pay_in_full(second)
  if each(true, false) { wait(1s) }
  first.click("Confirm")
  wait(1s)
  expect first.has_text(css("dialog .alert"), "Nothing was recorded, since the week was paid")
  expect first.has_text(css("dialog .alert"), "Nobody is due anything now.")
  expect payments(second) == ["$2,227.50 to 2 pickers on March 1, 2027"]
  expect week_rows(second)[2] == "Total 100:00 $2,025.00 20:00 $202.50 $2,227.50 $2,227.50 – –"
}

test "amounts that changed while the list was open are recorded only once they've been shown" {
  first = open_payday(usual_days())
  first.click("Record a payment")
  first.click("Noor $990.00")
  correct_tuesday(open_second_tab())
  wait(1s)
  expect ticked(first) == ["Kai $1,237.50"]
  first.double_click("Confirm")
  expect first.is_disabled("Confirm")
  first.click("Show the new amounts")
  expect ticked(first) == ["Kai $1,271.88"]
  first.click("Confirm")
  expect weeks(first) == ["Sep 21, 2026 $963.00 due"]
}

test "the sample day can't be paid" {
  tab = open_payday([])
  expect weeks(tab) == ["Mar 1, 2027 $1,621.68 due"]
  expect tab.is_disabled("Record a payment") and tab.is_visible("The sample day can't be paid.")
}

test "a payment outlasts the last day, and the sample isn't set against it" {
  tab = open_payday([usual_day(21)])
  pay_in_full(tab)
  answer_delete(tab, "Delete")
  expect tab.is_visible("This is a sample day.")
  expect weeks(tab) == ["Sep 21, 2026 Nothing due $337.50 overpaid"]
  expect week_rows(tab)[0] == "Kai 0:00 $0.00 0:00 $0.00 $0.00 $187.50 – $187.50"
}

test "the page says so when it can't save a payment" {
  tab = open_payday(usual_days())
  tab.set_storage_full(true)
  pay_in_full(tab)
  wait(1s)
  expect tab.has_text(css(".alert.danger"), "This browser isn't saving your changes.")
}
