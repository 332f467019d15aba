import test_tabs { css, open_tab, wait }
import ../helpers { fill, go_to }
import ../payday_steps { open_payday, week_rows, weeks }
import ../rules/example_days { usual_day, usual_days }

with test_tabs

test "overtime goes by the week's limit, and there's none without one" {
  tab = open_payday(usual_days())
  expect tab.value("Overtime limit") == "40"
  fill(tab, "Overtime limit", "48")
  expect week_rows(tab)[..2] == [
    "Kai 50:00 $1,125.00 2:00 $22.50 $1,147.50 $0.00 $1,147.50 –",
    "Noor 50:00 $900.00 2:00 $18.00 $918.00 $0.00 $918.00 –",
  ]

  fill(tab, "Overtime limit", each("50", ""))
  expect week_rows(tab)[2] == "Total 100:00 $2,025.00 0:00 $0.00 $2,025.00 $0.00 $2,025.00 –"
}

test "a limit is refused in words that say what's allowed" {
  tab = open_payday(usual_days())
  fill(tab, "Overtime limit", each("0", "169", "40.5"))
  expect tab.has_text(css(".toast"), "whole hours from 1 to 168, or leave it blank for no limit")
  expect tab.value("Overtime limit") == "40" and weeks(tab) == ["Sep 21, 2026 $2,227.50 due"]
}

test "retyping the limit that a week follows makes it the week's own" {
  tab = open_payday([usual_day(21), usual_day(28)])
  expect tab.has_text(css(".limit"), "It follows the week before")
  fill(tab, "Overtime limit", "40")
  tab.click("Sep 21, 2026")
  fill(tab, "Overtime limit", "8")
  wait(1s)
  tab.reload()
  go_to(tab, "Payday")
  expect weeks(tab) == ["Sep 28, 2026 $337.50 due", "Sep 21, 2026 $344.25 due"]
  expect not tab.has_text(css(".limit"), "It follows the week before")
}

test "a limit can be tried on the sample day, and no real week follows it" {
  tab = open_tab("/")
  go_to(tab, "Payday")
  fill(tab, "Overtime limit", "8")
  expect week_rows(tab).has("Devon Clarke 8:20 $154.17 0:20 $3.09 $157.26 $0.00 $157.26 –")
  tab.click("Start your own tally")
  tab.type("Hourly floor for the day", "18")
  tab.click("Start")
  go_to(tab, "Payday")
  expect tab.value("Overtime limit") == "40"
}

test "a saved limit that can't be read is reported until it's set again" {
  tab = open_payday(usual_days())
  tab.store_file("limits/2026-09-21", `{"week":"2026-09-21"}`.bytes)
  wait(1s)
  expect tab.has_text(css(".alert"), "limit for the week of September 21, 2026 can't be read")
  fill(tab, "Overtime limit", "48")
  expect tab.count(css(".alert")) == 0
}
