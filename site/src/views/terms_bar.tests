import test_tabs { css, open_blank_tab, open_tab }
import ../helpers { fill, sample_totals, totals }

with test_tabs

test "each of the terms changes the pay" {
  (field, text, top_ups_and_pay) = each(
    ("Hourly floor", "20", "$80.66 $1,672.26"),
    ("Paid break", "15", "$32.16 $1,654.90"),
    ("For every", "8", "$32.16 $1,588.46"),
    ("Sparse bonus", "10", "$4.00 $1,660.10"),
  )

  tab = open_tab("/")
  fill(tab, field, text)
  expect totals(tab).ends_with(top_ups_and_pay)
}

test "a floor that's blank, zero or not a sum of money isn't taken" {
  tab = open_tab("/")
  fill(tab, "Hourly floor", each("", "0", "-5", "18.505", "lots"))
  expect totals(tab) == sample_totals and tab.value("Hourly floor") == "18.50"
}

const rates = "an amount from $0.01 to $1,000, such as 18.50"

test "a setting that's refused says what's allowed, and changes nothing" {
  (field, text, allowed) = each(
    ("Hourly floor", "abc", rates),
    ("Hourly floor", "", rates),
    ("Paid break", "61", "whole minutes from 0 to 60"),
    ("For every", "2.5", "whole hours from 1 to 12"),
    ("Sparse bonus", "1000.01", rates),
  )

  tab = open_tab("/")
  before = tab.value(field)
  tab.type(field, text)
  tab.press(each("tab", "enter"))
  expect tab.count(css(".toast"), showing: "wasn't changed. Type {allowed}.") == 1
  expect not tab.screen().contains("valid")
  expect tab.value(field) == before and totals(tab) == sample_totals and tab.is_disabled("Undo")
}

test "a setting can be typed with the decimal mark of the person's language" {
  tab = open_blank_tab()
  tab.set_language("fr")
  tab.visit("/")
  fill(tab, "Hourly floor", "20,00")
  expect totals(tab).ends_with("$1,672.26") and tab.count(css(".toast")) == 0
}
