import test_tabs { open_tab }
import ../helpers { fill, sample_totals, totals }

with test_tabs

test "each of the terms changes the pay" {
  (field, text, top_ups_and_pay) = each(
    ("Hourly floor", "20", "$80.66 $1,672.26"),
    ("Paid break", "15", "$32.16 $1,654.90"),
    ("For every", "8", "$32.16 $1,588.46"),
    ("Sparse bonus", "10", "$4.00 $1,660.10"),
  )

  tab = open_tab("/")
  fill(tab, field, text)
  expect totals(tab).ends_with(top_ups_and_pay)
}

test "a floor that's blank, zero or not a sum of money isn't taken" {
  tab = open_tab("/")
  fill(tab, "Hourly floor", each("", "0", "-5", "18.505", "lots"))
  expect totals(tab) == sample_totals and tab.value("Hourly floor") == "18.50"
}
