import test_tabs { css, open_tab, wait }
import ./helpers { fill, line_names, open_day, open_own_day, sample_totals, start_day, totals }

with test_tabs

test "a change can be undone and redone" {
  tab = open_tab("/")
  expect tab.is_disabled("Undo") and tab.is_disabled("Redo")
  fill(tab, "Ana Ruiz, bins in Gala North", "50")
  tab.click("Undo")
  expect totals(tab) == sample_totals and tab.value("Ana Ruiz, bins in Gala North") == "5"
  tab.click("Redo")
  expect tab.value("Ana Ruiz, bins in Gala North") == "50" and tab.is_disabled("Redo")
}

test "the keys for Undo work in a cell, and a paste is one step" {
  tab = open_tab("/")
  tab.paste("Ana Ruiz, bins in Gala North", "1\t2\n3\t4")
  tab.press("ctrl+z")
  expect totals(tab) == sample_totals and tab.is_disabled("Undo")
  tab.press("ctrl+shift+z")
  expect totals(tab).starts_with("18 25:00 ")
}

test "typing a cell's own value again isn't a step" {
  tab = open_tab("/")
  fill(tab, "Ana Ruiz, hours in Gala North", "4")
  expect tab.is_disabled("Undo")
}

test "the sample isn't saved, and a first day needs a floor and starts empty" {
  tab = open_tab("/")
  fill(tab, "Ana Ruiz, bins in Gala North", "50")
  tab.reload()
  expect totals(tab) == sample_totals and tab.is_visible("This is a sample day.")
  fill(tab, "Ana Ruiz, bins in Gala North", "50")
  tab.click("Start your own tally")
  tab.click("Start")
  expect tab.is_visible(
    "Enter the least that anyone may be paid for an hour. Type an amount from $0.01 to $1,000, such as 18.50."
  )
  tab.type("Hourly floor for the day", "18")
  tab.click("Start")
  expect tab.is_visible("Where was the picking?") and tab.is_disabled("Undo")
  expect not tab.is_visible("This is a sample day.")
}

test "a new day keeps the people and blocks, and its own floor leaves earlier days alone" {
  tab = open_own_day()
  start_day(tab, "2026-09-25")
  expect line_names(tab) == ["Kai", "Noor"] and totals(tab) == "0 0:00 0 0:00 $0.00 $0.00"
  expect tab.value("Hourly floor") == "18.00" and tab.is_disabled("Undo")
  fill(tab, "Hourly floor", "30")
  open_day(tab, "Thursday, September 24, 2026")
  expect totals(tab) == "6 8:00 6 8:00 $0.00 $187.50" and tab.is_disabled("Undo")

  // The day that was open comes back, though it isn't the latest.
  tab.reload()
  expect totals(tab) == "6 8:00 6 8:00 $0.00 $187.50"
}

test "a day can't be started twice" {
  tab = open_own_day()
  start_day(tab, "2026-09-24")
  expect tab.is_visible("There's already a tally for September 24, 2026.")
  tab.click("Cancel")
  expect tab.value("Kai, bins in Gala") == "6"
}

test "two tabs can type into one day, and Undo doesn't erase the other's work" {
  first = open_own_day()
  second = open_tab("/")
  first.type("Noor, hours in Gala", "7")
  fill(second, "Noor, bins in Gala", "5")
  wait(1s)
  expect first.is_disabled("Undo")
  first.press("tab")
  wait(1s)
  expect totals(first).starts_with("11 15:00 ") and totals(second) == totals(first)

  start_day(first, "2026-09-25")
  wait(1s)
  expect second.texts(css("h1")) == ["Thursday, September 24, 2026"]
}

test "the page says so when it can't save" {
  tab = open_own_day()
  expect tab.count(css(".alert.danger")) == 0
  tab.set_storage_full(true)
  fill(tab, "Noor, bins in Gala", "5")
  wait(1s)
  expect tab.has_text(css(".alert.danger"), "This browser isn't saving your changes.")
}

test "a saved day that can't be read is reported, and isn't saved over" {
  tab = open_own_day()
  tab.store_file("days/2026-09-25", "nonsense".bytes)
  tab.reload()
  expect tab.has_text(css(".alert"), "What's saved for 2026-09-25 can't be read")
  start_day(tab, "2026-09-25")
  expect tab.stored_file("days/2026-09-25")?.text() == "nonsense"
}

test "hours that are still in their cell are saved when the phone is put away" {
  tab = open_own_day()
  tab.type("Noor, hours in Gala", "8")
  tab.hide()
  wait(1s)
  tab.close()
  expect open_tab("/").value("Noor, hours in Gala") == "8:00"
}

test "the browser asks before a reload drops a floor that's still in its field" {
  tab = open_own_day()
  wait(1s)
  tab.type("Hourly floor", "25")
  tab.reload()
  expect tab.browser_messages() == ["Leave site?"]
}

// Each kind of field that the day is typed into, the button that leads to it, and a new value.
table Typing | opener: Str    | field: Str                | text: Str | has_button: Bool {
  bins       | "Bins picked"  | "Noor, bins in Gala"      | "3"       | false
  hours      | "Bins picked"  | "Kai, hours in Gala"      | "7:30"    | false
  floor      | "Bins picked"  | "Hourly floor"            | "25.00"   | false
  break_time | "Bins picked"  | "Paid break"              | "15"      | false
  interval   | "Bins picked"  | "For every"               | "3"       | false
  bonus      | "Bins picked"  | "Sparse bonus"            | "7.50"    | false
  standby    | "Bins picked"  | "Standby"                 | "1:30"    | false
  by_hour    | "Bins picked"  | "Standby rate"            | "20.00"   | false
  limit      | "Payday"       | "Overtime limit"          | "48"      | false
  receipt    | "Packing shed" | "Bins received from Gala" | "6"       | true
  names      | "Add pickers"  | "Names"                   | "Yan,"    | true
  rate       | "Change Gala"  | "Rate for a bin"          | "35"      | true
}

test "the browser asks before the page is left just while there's typing that isn't saved" {
  (typing, is_entered) = (Typing.all[each(0..Typing.all.size)], each(false, true))
  tab = open_own_day()
  tab.click(typing.opener)
  tab.type(typing.field, typing.text)
  if is_entered { tab.press("enter") }
  wait(1s)
  tab.reload()
  expect tab.browser_messages().size == if is_entered { 0 } else { 1 }
}

test "a field with no button is saved when the page is hidden, and keeps the focus" {
  fields = Typing.all.filter(it => not it.has_button)
  typing = fields[each(0..fields.size)]
  tab = open_own_day()
  tab.click(typing.opener)
  tab.type(typing.field, typing.text)
  tab.hide()
  wait(1s)
  other = open_tab("/")
  other.click(typing.opener)
  expect other.value(typing.field) == typing.text
  tab.show()
  expect tab.is_focused(typing.field)
}
