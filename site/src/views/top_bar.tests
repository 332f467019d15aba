import test_tabs { css, open_tab, wait }
import ../helpers { answer_delete, change_date, fill, open_own_day, start_day }

with test_tabs

test "a day can be moved to a free date, and not onto another day" {
  tab = open_own_day()
  start_day(tab, "2026-09-25")
  fill(tab, "Noor, bins in Gala", "3")
  change_date(tab, "2026-09-24")
  expect tab.is_visible("There's already a tally for September 24, 2026.")
  tab.type("Date", "2026-09-23")
  tab.click("Save")
  expect tab.value("Noor, bins in Gala") == "3"
  tab.click("Days")
  expect tab.texts(css("[role=menuitemradio]"))
    == ["Thursday, September 24, 2026", "Wednesday, September 23, 2026"]
}

test "a day that's moved keeps its receipts" {
  tab = open_own_day()
  tab.click("Packing shed")
  tab.type("Bins received from Gala", "5")
  tab.press("enter")
  change_date(tab, "2026-09-23")
  expect tab.texts(css("h1")) == ["Wednesday, September 23, 2026"]
  expect tab.texts(css(".counts")) == ["6 tallied 5 received"]
}

test "a day is deleted only after a warning, and the sample comes back after the last" {
  tab = open_own_day()
  start_day(tab, "2026-09-25")
  answer_delete(tab, "Cancel")
  expect tab.texts(css("h1")) == ["Friday, September 25, 2026"]
  answer_delete(tab, "Delete")
  expect tab.texts(css("h1")) == ["Thursday, September 24, 2026"]
  fill(tab, "Noor, bins in Gala", "3")
  answer_delete(tab, "Delete")
  expect tab.is_visible("This is a sample day.") and tab.is_disabled("Undo")
}

test "a question about a day that another tab has deleted doesn't delete the next one" {
  first = open_own_day()
  start_day(first, "2026-09-25")
  second = open_tab("/")
  first.click("More")
  first.click("Delete this day")
  answer_delete(second, "Delete")
  wait(1s)
  first.click("Delete")
  expect first.has_text(css(".toast"), "nothing was removed")
  expect first.value("Kai, bins in Gala") == "6"
}

test "a form about a day closes when another tab deletes that day" {
  first = open_own_day()
  start_day(first, "2026-09-25")
  second = open_tab("/")
  first.click("Change Gala")
  expect first.is_visible("Change block")
  answer_delete(second, "Delete")
  wait(1s)
  expect not first.is_visible("Change block")
}
