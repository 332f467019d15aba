import test_tabs { css, open_tab }
import ../helpers { fill, line_names, open_own_day, start_day }

with test_tabs

test "a new day takes the floor that's entered for it" {
  tab = open_own_day()
  tab.click("New day")
  tab.type("Hourly floor for the day", "19.25")
  tab.click("Start")
  expect tab.value("Hourly floor") == "19.25" and line_names(tab) == ["Kai", "Noor"]
}

test "a new day's floor is refused in words that say what's allowed" {
  tab = open_own_day()
  tab.click("New day")
  tab.type("Hourly floor for the day", each("", "0", "abc", "1000.01"))
  tab.click("Start")
  expect tab.has_text(css("dialog .alert"), "Type an amount from $0.01 to $1,000")
  tab.click("Cancel")
  expect tab.is_visible("Thursday, September 24, 2026")
}

test "a new day keeps the terms for breaks and sparse blocks" {
  tab = open_own_day()
  terms = [("Paid break", "15"), ("For every", "3"), ("Sparse bonus", "7.50")]
  for (field, text) in terms { fill(tab, field, text) }
  start_day(tab, "2026-09-25")
  for (field, text) in terms { expect tab.value(field) == text }
}

test "a new day can start from nothing" {
  tab = open_own_day()
  tab.click("New day")
  tab.click("Keep the pickers, teams, blocks and rates of Sep 24")
  tab.click("Start")
  expect tab.count(css(".tally")) == 0 and tab.is_visible("Where was the picking?")
}

test "the date that's offered is today, or the next that's free" {
  // A page test's clock starts on March 1, 2027.
  tab = open_tab("/")
  tab.click("Start your own tally")
  expect tab.value("Date") == "2027-03-01"
  tab.type("Hourly floor for the day", "18")
  tab.click("Start")
  tab.click("New day")
  expect tab.value("Date") == "2027-03-02"
}
