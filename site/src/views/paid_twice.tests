import test_tabs { BrowserTab, css }
import ../helpers { answer_delete, change_date, go_to, line_names, open_day }
import ../payday_steps {
  cancel_payment, correct_tuesday, open_payday, pay_in_full, payments, week_rows, weeks,
}
import ../rules/example_days { day_of, usual_day, usual_days }

with test_tabs

fn rename(tab: BrowserTab, name: Str, new_name: Str) {
  go_to(tab, "Tally")
  tab.click(name)
  tab.click("Rename")
  tab.type("Name", new_name)
  tab.click("Save")
}

fn dismiss_refusal(tab: BrowserTab) -> Text {
  words = tab.texts(css("dialog .alert")).join(" ")
  tab.click("Cancel")
  words
}

const why = "The same work would be paid twice, since a payment has been recorded for the week of September 21, 2026. That week would have overpaid"

test "paid work can't go to another week or name until its payment is cancelled" {
  tab = open_payday(usual_days())
  pay_in_full(tab)
  open_day(tab, "September 22")
  change_date(tab, "2026-09-28")
  expect dismiss_refusal(tab) == "{why} Kai by $281.25 and Noor by $225.00."
  rename(tab, "Kai", "Kay")
  expect dismiss_refusal(tab) == "{why} Kai by $281.25." and line_names(tab) == ["Kai", "Noor"]

  change_date(tab, "2026-09-27")
  go_to(tab, "Payday")
  expect tab.texts(css("h1")) == ["Sunday, September 27, 2026"]
  expect weeks(tab) == ["Sep 21, 2026 Nothing due"]

  answer_delete(tab, "Delete")
  expect week_rows(tab)[..2] == [
    "Kai 41:40 $937.50 1:40 $18.75 $956.25 $1,237.50 – $281.25",
    "Noor 41:40 $750.00 1:40 $15.00 $765.00 $990.00 – $225.00",
  ]

  cancel_payment(tab, "$2,227.50")
  expect payments(tab) == ["$2,227.50 to 2 pickers on March 1, 2027 Cancelled"]
  expect week_rows(tab)[..2] == [
    "Kai 41:40 $937.50 1:40 $18.75 $956.25 $0.00 $956.25 –",
    "Noor 41:40 $750.00 1:40 $15.00 $765.00 $0.00 $765.00 –",
  ]

  rename(tab, "Kai", "Kay")
  expect line_names(tab) == ["Kay", "Noor"]
}

test "someone who's overpaid already stops only a change that makes them more so" {
  tab = open_payday(usual_days())
  pay_in_full(tab)
  correct_tuesday(tab)
  rename(tab, "Noor", "Nur")
  expect dismiss_refusal(tab) == "{why} Noor by $225.00."
  rename(tab, "Noor", "NOOR")
  change_date(tab, "2026-09-27")
  expect line_names(tab) == ["Kai", "NOOR"]
    and tab.texts(css("h1")) == ["Sunday, September 27, 2026"]
}

test "Undo and Redo can't rename someone who has been paid since" {
  tab = open_payday([day_of(21, [("Kay", 6, 480)])])
  rename(tab, "Kay", "Kai")
  (step, keys, name) = each(("Undo", "ctrl+z", "Kai"), ("Redo", "ctrl+y", "Kay"))
  if step == "Redo" { tab.click("Undo") }
  go_to(tab, "Payday")
  pay_in_full(tab)
  go_to(tab, "Tally")
  if each(true, false) { tab.click(step) } else { tab.press(keys) }
  expect tab.is_visible("That step is a rename. {why} {name} by $187.50.")
  expect line_names(tab) == [name] and not tab.is_disabled(step)
}

test "a day says that its week has been paid, while a payment counts" {
  tab = open_payday([usual_day(20), usual_day(21)])
  expect tab.count(css(".paid-week")) == 0
  pay_in_full(tab)
  go_to(tab, "Tally")
  expect tab.has_text(css(".paid-week"), "A payment has been recorded for this day's week.")
  open_day(tab, "September 20")
  expect tab.count(css(".paid-week")) == 0

  open_day(tab, "September 21")
  go_to(tab, "Payday")
  cancel_payment(tab, "$337.50")
  expect tab.count(css(".paid-week")) == 0
}
