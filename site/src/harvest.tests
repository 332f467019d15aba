import test_tabs { css, open_tab, wait }
import ./helpers { fill, line_names, open_day, open_own_day, sample_totals, start_day, totals }

with test_tabs

test "the sample isn't saved, and a first day needs a floor and starts empty" {
  tab = open_tab("/")
  fill(tab, "Ana Ruiz, bins in Gala North", "50")
  tab.reload()
  expect totals(tab) == sample_totals and tab.is_visible("This is a sample day.")
  fill(tab, "Ana Ruiz, bins in Gala North", "50")
  tab.click("Start your own tally")
  tab.click("Start")
  expect tab.is_visible(
    "Enter the least that anyone may be paid for an hour. Type an amount from $0.01 to $1,000, such as 18.50."
  )
  tab.type("Hourly floor for the day", "18")
  tab.click("Start")
  expect tab.is_visible("Where was the picking?") and tab.is_disabled("Undo")
  expect not tab.is_visible("This is a sample day.")
}

test "a new day keeps the people and blocks, and its own floor leaves earlier days alone" {
  tab = open_own_day()
  start_day(tab, "2026-09-25")
  expect line_names(tab) == ["Kai", "Noor"] and totals(tab) == "0 0:00 0 0:00 $0.00 $0.00"
  expect tab.value("Hourly floor") == "18.00" and tab.is_disabled("Undo")
  fill(tab, "Hourly floor", "30")
  open_day(tab, "Thursday, September 24, 2026")
  expect totals(tab) == "6 8:00 6 8:00 $0.00 $187.50" and tab.is_disabled("Undo")

  // The day that was open comes back, though it isn't the latest.
  tab.reload()
  expect totals(tab) == "6 8:00 6 8:00 $0.00 $187.50"
}

test "a day can't be started twice" {
  tab = open_own_day()
  start_day(tab, "2026-09-24")
  expect tab.is_visible("There's already a tally for September 24, 2026.")
  tab.click("Cancel")
  expect tab.value("Kai, bins in Gala") == "6"
}

test "two tabs can type into one day, and Undo doesn't erase the other's work" {
  first = open_own_day()
  second = open_tab("/")
  first.type("Noor, hours in Gala", "7")
  fill(second, "Noor, bins in Gala", "5")
  wait(1s)
  expect first.is_disabled("Undo")
  first.press("tab")
  wait(1s)
  expect totals(first).starts_with("11 15:00 ") and totals(second) == totals(first)

  start_day(first, "2026-09-25")
  wait(1s)
  expect second.texts(css("h1")) == ["Thursday, September 24, 2026"]
}

test "the page says so when it can't save" {
  tab = open_own_day()
  expect tab.count(css(".alert.danger")) == 0
  tab.set_storage_full(true)
  fill(tab, "Noor, bins in Gala", "5")
  wait(1s)
  expect tab.has_text(css(".alert.danger"), "This browser isn't saving your changes.")
}

test "a saved day that can't be read is reported, and isn't saved over" {
  tab = open_own_day()
  tab.store_file("days/2026-09-25", "nonsense".bytes)
  tab.reload()
  expect tab.has_text(css(".alert"), "What's saved for 2026-09-25 can't be read")
  start_day(tab, "2026-09-25")
  expect tab.stored_file("days/2026-09-25")?.text() == "nonsense"
}
