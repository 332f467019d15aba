import test_tabs { css, open_tab, role }
import ../helpers { add_people, day_pay, fill, go_to, open_own_day, open_usual_day }

with test_tabs

test "a slip has a picker's own bins and their share of the team's" {
  tab = open_tab("/")
  tab.click("Sione Tui, in a team")
  tab.click("Pay slip")
  expect tab.texts(css(".slip dl > div")) == [
    "Honeycrisp 3 bins at $42.00, in 4:30 hours $126.00",
    "Old Fuji (sparse) 1.66 of 5 bins at $31.00 with Priya Nair and Joel Baptiste, for 3:00 of the team's 9:00 hours $51.66",
    "Paid breaks 20 minutes at your own picking rate $7.90",
    "Pay for the day $23.68 an hour for 7:50 hours, with breaks $185.56",
  ]
}

test "a slip explains a top-up" {
  tab = open_tab("/")
  go_to(tab, "Pay")
  tab.click(role(:button, "Devon Clarke"))
  expect tab.texts(css(".slip dl > div")) == [
    "Old Fuji (sparse) 4 bins at $31.00, in 8:00 hours $124.00",
    "Paid breaks 20 minutes at the floor $6.17",
    "Top-up To reach the floor of $18.50 an hour $24.00",
    "Pay for the day $18.50 an hour for 8:20 hours, with breaks $154.17",
  ]
}

test "a printout has the slips of those who worked, and nothing else" {
  tab = open_tab("/")
  add_people(tab, "Add pickers", "Away")
  go_to(tab, "Pay")
  tab.click("Pay slips")
  expect tab.is_visible("Print") and tab.is_visible(css(".summary"))
  tab.set_printing(true)
  expect tab.count(css(".slip")) == 9
  expect not tab.is_visible("Print") and not tab.is_visible(css(".summary"))
}

test "bins with no hours are on the slip, and the Pay tab warns of them" {
  tab = open_tab("/")
  fill(tab, "Devon Clarke, hours in Old Fuji", "")
  go_to(tab, "Pay")
  expect tab.has_text(css(".doubts"), "Devon Clarke has bins but no hours in Old Fuji")
  tab.click(role(:button, "Devon Clarke"))
  expect tab.texts(css(".slip dl > div")) == [
    "Old Fuji (sparse) 4 bins at $31.00, in 0:00 hours $124.00",
    "Paid breaks None today $0.00",
    "Pay for the day No hours were entered $124.00",
  ]
}

test "someone with hours and no bins is on the pay table, and gets a slip for the floor" {
  tab = open_own_day()
  fill(tab, "Noor, hours in Gala", "3")
  go_to(tab, "Pay")

  // With her break, that's 3:10 at $18.
  expect tab.texts(css(".pay-table tr:has(.hourly)")).last()
    == "Noor 0 3:00 $0.00 $3.00 $54.00 $57.00 $18.00"
  tab.click("Pay slips")
  expect tab.texts(css(".slip h2")) == ["Kai", "Noor"]
  expect tab.texts(css(".slip dd")).last() == "$57.00"
}

test "a slip has the standby's time, rate and amount" {
  tab = open_own_day()
  fill(tab, "Standby", "1:30")
  go_to(tab, "Pay")
  tab.click("Pay slips")
  expect tab.texts(css(".slip dl > div")) == [
    "Gala 6 bins at $30.00, in 8:00 hours $180.00",
    "Paid breaks 20 minutes at your own picking rate $7.50",
    "Standby 1:30 at $15.00 an hour $22.50",
    "Pay for the day $21.35 an hour for 9:50 hours, with breaks and standby $210.00",
  ]
}

test "a slip says when its top-up also brings standby up to the floor" {
  tab = open_own_day()
  fill(tab, "Kai, bins in Gala", "4")
  fill(tab, "Standby", "1")
  go_to(tab, "Pay")
  tab.click("Pay slips")
  expect tab.texts(css(".slip dl > div"))[2..] == [
    "Standby 1:00 at $15.00 an hour $15.00",
    "Top-up To reach the floor of $18.00 an hour, for standby too $27.00",
    "Pay for the day $18.00 an hour for 9:20 hours, with breaks and standby $168.00",
  ]

  tab.click("Close")
  fill(tab, "Standby rate", "18")
  tab.click("Pay slips")
  expect tab.texts(css(".slip dl > div"))[3] == "Top-up To reach the floor of $18.00 an hour $24.00"
}

test "a pair with no hours shares evenly, and its slips have no standby" {
  tab = open_usual_day()
  add_people(tab, "Add a pair or team", "Yan, Zed")
  fill(tab, "Yan & Zed, bins in Gala", "5")
  fill(tab, "Standby", "1")
  expect day_pay(tab) == "$520.50"
  go_to(tab, "Pay")
  tab.click(role(:button, "Yan"))
  expect tab.texts(css(".slip dl > div")) == [
    "Gala 2.50 of 5 bins at $30.00 with Zed, shared evenly $75.00",
    "Paid breaks None today $0.00",
    "Pay for the day No hours were entered $75.00",
  ]
}
