import test_tabs { css, open_blank_tab, open_tab }
import ../helpers { fill, open_own_day, sample_totals, summary, totals }

with test_tabs

test "each of the terms changes the pay" {
  (field, text, top_ups_and_pay) = each(
    ("Hourly floor", "20", "$80.66 $1,672.26"),
    ("Paid break", "15", "$32.16 $1,654.90"),
    ("For every", "8", "$32.16 $1,588.46"),
    ("Sparse bonus", "10", "$4.00 $1,660.10"),
  )

  tab = open_tab("/")
  fill(tab, field, text)
  expect totals(tab).ends_with(top_ups_and_pay)
}

test "a floor that's blank, zero or not a sum of money isn't taken" {
  tab = open_tab("/")
  fill(tab, "Hourly floor", each("", "0", "-5", "18.505", "lots"))
  expect totals(tab) == sample_totals and tab.value("Hourly floor") == "18.50"
}

const rates = "an amount from $0.01 to $1,000, such as 18.50"
const times = "a time of up to 12 hours, such as 1:30 or 1.5, or leave it blank"

test "a setting that's refused says what's allowed, and changes nothing" {
  (field, text, allowed) = each(
    ("Hourly floor", "abc", rates),
    ("Hourly floor", "", rates),
    ("Paid break", "61", "whole minutes from 0 to 60"),
    ("For every", "2.5", "whole hours from 1 to 12"),
    ("Sparse bonus", "1000.01", rates),
    ("Standby", "12:01", times),
    ("Standby", "rain", times),
    ("Standby rate", "0", rates),
  )

  tab = open_tab("/")
  before = tab.value(field)
  tab.type(field, text)
  tab.press(each("tab", "enter"))
  expect tab.count(css(".toast"), showing: "wasn't changed. Type {allowed}.") == 1
  expect not tab.screen().contains("valid")
  expect tab.value(field) == before and totals(tab) == sample_totals and tab.is_disabled("Undo")
}

test "a setting can be typed with the decimal mark of the person's language" {
  tab = open_blank_tab()
  tab.set_language("fr")
  tab.visit("/")
  fill(tab, "Hourly floor", "20,00")
  expect totals(tab).ends_with("$1,672.26") and tab.count(css(".toast")) == 0
}

test "standby adds to the pay of those with hours, and not to the grid's hours, until Undo" {
  tab = open_own_day()
  expect tab.value("Standby") == "" and tab.value("Standby rate") == "15.00"
  fill(tab, "Standby", "1:30")
  expect tab.texts(css(".tally tbody tr")) == ["Kai 6 8:00 $210.00", "Noor 0 0:00 $0.00"]
  expect totals(tab) == "6 8:00 6 8:00 $0.00 $210.00" and tab.count(css(".toast")) == 0
  tab.click("Undo")
  expect tab.value("Standby") == "" and totals(tab) == "6 8:00 6 8:00 $0.00 $187.50"
}

test "the standby rate can be changed and undone, and a blank time is no standby" {
  tab = open_own_day()
  fill(tab, "Standby", "0:50")
  fill(tab, "Standby rate", "15.50")
  expect totals(tab).ends_with(" $200.42")
  tab.click("Undo")
  fill(tab, "Standby", "4")
  expect tab.value("Standby rate") == "15.00" and totals(tab).ends_with(" $247.50")
  expect summary(tab)[3] == "Block rates None too low Half or more reach the floor"
  fill(tab, "Standby", "")
  expect totals(tab).ends_with(" $187.50")
}

test "standby of 1.30 is read as 1:18, with the grid's warning" {
  tab = open_own_day()
  fill(tab, "Standby", "1.30")
  warning = "“1.30” was read as decimal hours, which is 1:18. Type 1.5 if you meant 1:30."
  expect tab.count(css(".toast"), showing: warning) == 1
  expect tab.value("Standby") == "1:18" and totals(tab).ends_with(" $207.00")
}
