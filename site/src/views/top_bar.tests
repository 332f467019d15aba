import test_tabs { css, open_tab, wait }
import ../helpers {
  answer_delete, change_date, fill, go_to, open_own_day, open_with_days, press_keys, start_day,
}
import ../payday_steps { weeks }
import ../rules/example_days { day_of }
import ./sections { Section }

with test_tabs

test "a day can be moved to a free date, and not onto another day" {
  tab = open_own_day()
  start_day(tab, "2026-09-25")
  fill(tab, "Noor, bins in Gala", "3")
  change_date(tab, "2026-09-24")
  expect tab.is_visible("There's already a tally for September 24, 2026.")
  tab.type("Date", "2026-09-23")
  tab.click("Save")
  expect tab.value("Noor, bins in Gala") == "3"
  tab.click("Days")
  expect tab.texts(css("[role=menuitemradio]"))
    == ["Thursday, September 24, 2026", "Wednesday, September 23, 2026"]
}

test "a day that's moved keeps its receipts" {
  tab = open_own_day()
  tab.click("Packing shed")
  tab.type("Bins received from Gala", "5")
  tab.press("enter")
  change_date(tab, "2026-09-23")
  expect tab.texts(css("h1")) == ["Wednesday, September 23, 2026"]
  expect tab.texts(css(".counts")) == ["6 tallied 5 received"]
}

test "a day is deleted only after a warning, and the sample comes back after the last" {
  tab = open_own_day()
  start_day(tab, "2026-09-25")
  answer_delete(tab, "Cancel")
  expect tab.texts(css("h1")) == ["Friday, September 25, 2026"]
  answer_delete(tab, "Delete")
  expect tab.texts(css("h1")) == ["Thursday, September 24, 2026"]
  fill(tab, "Noor, bins in Gala", "3")
  answer_delete(tab, "Delete")
  expect tab.is_visible("This is a sample day.") and tab.is_disabled("Undo")
}

test "a question about a day that another tab has deleted doesn't delete the next one" {
  first = open_own_day()
  start_day(first, "2026-09-25")
  second = open_tab("/")
  first.click("More")
  first.click("Delete this day")
  answer_delete(second, "Delete")
  wait(1s)
  first.click("Delete")
  expect first.has_text(css(".toast"), "nothing was removed")
  expect first.value("Kai, bins in Gala") == "6"
}

test "a form about a day closes when another tab deletes that day" {
  first = open_own_day()
  start_day(first, "2026-09-25")
  second = open_tab("/")
  first.click("Change Gala")
  expect first.is_visible("Change block")
  answer_delete(second, "Delete")
  wait(1s)
  expect not first.is_visible("Change block")
}

test "Undo and Redo are off on Payday and Season, and their steps wait for the day" {
  tab = open_with_days([day_of(24, [("Kai", 0, 0)])])
  fill(tab, "Kai, bins in Gala", "6")
  fill(tab, "Kai, hours in Gala", "8")
  go_to(tab, "Payday")
  tab.type("Overtime limit", "48")
  press_keys(tab, "enter ctrl+z tab ctrl+z")
  expect weeks(tab) == ["Sep 21, 2026 $187.50 due"]
  expect tab.is_disabled("Undo") and tab.is_disabled("Redo")
  go_to(tab, "Season")
  tab.press("ctrl+z")
  expect tab.texts(css(".period .lead b")) == ["$187.50"]

  go_to(tab, "Tally")
  tab.click("Undo")
  expect tab.value("Kai, bins in Gala") == "6" and tab.value("Kai, hours in Gala") == ""
  tab.click("Redo")
  go_to(tab, "Payday")
  expect weeks(tab) == ["Sep 21, 2026 $187.50 due"] and tab.value("Overtime limit") == "48"
}

test "a button or a key takes its step just on the tabs that show the day's figures" {
  section = Section.all[each(0..Section.all.size)]
  (button, keys, bins) = each(("Undo", "ctrl+z", "6"), ("Redo", "ctrl+y", "8"))
  tab = open_with_days([day_of(24, [("Kai", 6, 480)])])
  for count in ["7", "8"] { fill(tab, "Kai, bins in Gala", count) }
  tab.click("Undo")
  go_to(tab, section.label)
  is_in_sight = tab.count(css(".summary")) > 0
  expect tab.is_enabled(button) == is_in_sight
  tab.press(keys)
  go_to(tab, "Tally")
  expect tab.value("Kai, bins in Gala") == if is_in_sight { bins } else { "7" }
}
