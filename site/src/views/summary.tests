import test_tabs { css, open_tab }
import ../helpers { add_block, fill, open_own_day, summary }

with test_tabs

test "the summary has the day's bins, pay, shed and rates" {
  expect summary(open_tab("/")) == [
    "Bins picked 48 9 pickers, 70:00 hours",
    "To pay $1,621.68 $32.16 tops up 4 pickers",
    "Packing shed Disagrees On Honeycrisp",
    "Block rates 1 too low Old Fuji",
  ]
}

test "the summary follows the tally and the floor" {
  tab = open_tab("/")
  fill(tab, "Ana Ruiz, bins in Honeycrisp", "2")
  fill(tab, "Hourly floor", "15")
  expect summary(tab)[1].ends_with("No top-ups")
  expect summary(tab)[2..] == [
    "Packing shed Agrees On every block",
    "Block rates None too low Half or more reach the floor",
  ]
}

test "a block that's waiting hides no difference, and keeps the day from agreeing" {
  tab = open_tab("/")
  add_block(tab, "Pink Lady", "30")
  fill(tab, "Ana Ruiz, bins in Pink Lady", "1")
  fill(tab, "Ana Ruiz, bins in Gala North", "4")
  expect summary(tab)[2] == "Packing shed Disagrees On Gala North and Honeycrisp"
  fill(tab, "Ana Ruiz, bins in Gala North", "5")
  fill(tab, "Ana Ruiz, bins in Honeycrisp", "2")
  expect summary(tab)[2] == "Packing shed Waiting No receipt for Pink Lady"
}

test "a day with no bins has nothing to compare" {
  tab = open_own_day()
  fill(tab, "Kai, bins in Gala", "")
  expect summary(tab)[2] == "Packing shed – No bins to compare yet"
}

test "each figure opens its tab" {
  tab = open_tab("/")
  for (label, section) in [
    ("To pay", "Pay"), ("Packing shed", "Shed"), ("Block rates", "Rates"), ("Bins picked", "Tally"),
  ] {
    tab.click(label)
    expect tab.texts(css("[role=tab][aria-selected=true]")) == [section]
  }
}
