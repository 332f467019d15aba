import test_tabs { css, open_tab }
import ../helpers { fill, summary }

with test_tabs

test "the summary has the day's bins, pay, shed and rates" {
  expect summary(open_tab("/")) == [
    "Bins picked 48 9 pickers, 70:00 hours",
    "To pay $1,621.68 $32.16 tops up 4 pickers",
    "Packing shed Disagrees On Honeycrisp",
    "Block rates 1 too low Old Fuji",
  ]
}

test "the summary follows the tally and the floor" {
  tab = open_tab("/")
  fill(tab, "Ana Ruiz, bins in Honeycrisp", "2")
  fill(tab, "Hourly floor", "15")
  expect summary(tab)[1].ends_with("No top-ups")
  expect summary(tab)[2..] == [
    "Packing shed Agrees On every block",
    "Block rates None too low Half or more reach the floor",
  ]
}

test "each figure opens its tab" {
  tab = open_tab("/")
  for (label, section) in [
    ("To pay", "Pay"), ("Packing shed", "Shed"), ("Block rates", "Rates"), ("Bins picked", "Tally"),
  ] {
    tab.click(label)
    expect tab.texts(css("[role=tab][aria-selected=true]")) == [section]
  }
}
