import test_tabs { BrowserTab, css, open_tab }
import ../helpers { add_people, day_pay, fill, open_usual_day, press_keys, sample_totals, totals }

with test_tabs

test "Enter keeps a count and goes down to the next cell that takes bins" {
  tab = open_tab("/")
  tab.type("Sione Tui, bins in Gala North", "2")
  tab.press("enter")
  expect tab.is_focused("Luis Ortega & Marta Ortega, bins in Gala North")
  tab.press("enter")
  expect tab.is_focused("Priya Nair & Joel Baptiste & Sione Tui, bins in Gala North")
  tab.press("shift+enter")
  expect tab.is_focused("Luis Ortega & Marta Ortega, bins in Gala North")
  expect totals(tab).starts_with("27 28:00 ")
}

test "the arrows move between cells, and typing replaces what's there" {
  tab = open_tab("/")
  tab.focus("Ana Ruiz, bins in Gala North")
  press_keys(tab, "up left right down 6 down")
  expect tab.value("Tomás Vega, hours in Gala North") == "6:00"
  expect tab.is_focused("Mei Lin, hours in Gala North")
}

test "Escape takes back what was typed" {
  tab = open_tab("/")
  tab.type("Ana Ruiz, bins in Gala North", "50")
  tab.press("escape")
  tab.press("enter")
  expect totals(tab) == sample_totals
}

test "Enter stays on a cell whose hours can't be read, ready for another try" {
  tab = open_tab("/")
  tab.type("Ana Ruiz, hours in Gala North", "730")
  tab.press("enter")
  expect tab.has_text(css(".toast"), "“730” isn't a time of up to 24 hours")
  press_keys(tab, "7 enter")
  expect tab.value("Ana Ruiz, hours in Gala North") == "7:00"
}

test "cells can be pasted from a spreadsheet" {
  tab = open_tab("/")
  tab.paste("Sione Tui, bins in Gala North", "1\t2\n12\t\n\t6.5\n")
  expect tab.value("Luis Ortega, team hours in Gala North") == "6:30"
  expect totals(tab).starts_with("27 28:30 10 17:30 ")
}

test "a paste that doesn't all fit changes nothing" {
  clipboard = each("1\t2\nx\t3", "1\t2\t3\t4\t5", "1\t2\n3\t4", "\n".repeat(9))
  tab = open_tab("/")
  tab.paste("Sione Tui, bins in Honeycrisp", clipboard)
  expect tab.has_text(css(".toast"), "Nothing was pasted.") and totals(tab) == sample_totals
}

test "a paste that's refused says whether it ran off the grid or onto a gray cell" {
  tab = open_usual_day()
  add_people(tab, "Add a pair or team", "Yan, Zed")
  tab.paste("Kai, bins in Gala", "1\t2\t3")
  expect tab.is_visible("Those cells run past the edge of the grid. Nothing was pasted.")
  tab.paste("Noor, bins in Gala", "1\t2\n3\t4")
  expect tab.is_visible(
    "“4” would land on a gray cell, which the page works out. Nothing was pasted."
  )
  expect day_pay(tab) == "$337.50"
}

test "Tab goes from the end of a line to the first cell of the next" {
  tab = open_tab("/")
  tab.press_in("Ana Ruiz, hours in Old Fuji", "tab")
  expect tab.is_focused("Tomás Vega, bins in Gala North")
  tab.press_in("Luis Ortega & Marta Ortega, bins in Old Fuji", "tab")
  expect tab.is_focused("Luis Ortega, team hours in Gala North")
}

test "hours that look like a clock's, typed with a point, get a warning" {
  tab = open_tab("/")
  fill(tab, "Ana Ruiz, hours in Gala North", "4.25")
  expect tab.count(css(".toast")) == 0
  fill(tab, "Ana Ruiz, hours in Gala North", "4,30")
  expect tab.has_text(css(".toast"), "“4,30” was read as decimal hours, which is 4:18.")
}

test "Left moves the caret while there's text before it" {
  tab = open_tab("/")
  tab.type("Ana Ruiz, hours in Gala North", "7:30")
  tab.press("left")
  expect tab.is_focused("Ana Ruiz, hours in Gala North") and totals(tab) == sample_totals
}

test "pasted hours that look like a clock's get the warning too" {
  tab = open_tab("/")
  tab.paste("Ana Ruiz, bins in Gala North", "5\t7.30\n6\t5")
  expect tab.count(css(".toast"), showing: "“7.30” was read as decimal hours, which is 7:18.") == 1
}

test "pasting hours has the same result and warning as typing them" {
  text = each("7", "7:30", "7.5", "7.25", "7.15", "7.30", "7,45", " 7.30 ")
  (corner, before) =
    each(("Ana Ruiz, bins in Honeycrisp", "3\t"), ("Ana Ruiz, hours in Gala North", "4\t3\t"))

  (typed, pasted) = (open_tab("/"), open_tab("/", browser: "other"))
  fill(typed, "Ana Ruiz, hours in Honeycrisp", text)
  pasted.paste(corner, before + text)
  expect totals(pasted) == totals(typed)
  expect pasted.texts(css(".toast")) == typed.texts(css(".toast"))
}

test "a paste gets one warning, however many of its hours look like a clock's" {
  tab = open_tab("/")
  tab.paste("Ana Ruiz, hours in Gala North", "4.30\n5\n3.45\n1.30")
  expect tab.count(css(".toast")) == 1
  expect tab.has_text(css(".toast"), "which is 4:18. Check 2 more like it.")
}

test "a count that's typed after Escape replaces the old one" {
  tab = open_tab("/")
  tab.type("Ana Ruiz, bins in Gala North", "9")
  press_keys(tab, "escape 7 enter")
  expect tab.value("Ana Ruiz, bins in Gala North") == "7"
}

// The ways in which the page writes to the cell that has the focus, or turns down what's in it.
type Step = escape | refused_text | paste | refused_paste | undo | redo

fn take_step(tab: BrowserTab, cell: Str, step: Step) {
  match step {
    :escape => press_keys(tab, "9 escape")
    :refused_text => press_keys(tab, "x enter")
    :paste => tab.paste(cell, "1\t2")
    :refused_paste => {
      tab.press("9")
      tab.paste(cell, "x\t2")
    }
    :undo => tab.press("ctrl+z")
    :redo => tab.press("ctrl+y")
  }
}

test "whatever the page has just done to a cell, the next count replaces what's in it" {
  cell = "Ana Ruiz, bins in Gala North"
  tab = open_tab("/")
  tab.focus(cell)
  for _ in 0..2 { take_step(tab, cell, Step.all[each(0..Step.all.size)]) }
  press_keys(tab, "7 enter")
  expect tab.value(cell) == "7"
}

test "the warning says what was read, and which decimal to type for the clock time" {
  (typed, taken, clock, decimal) = each(
    ("7.20", "7:12", "7:20", "7.33"),
    ("7.3", "7:18", "7:30", "7.5"),
    ("7,05", "7:03", "7:05", "7.08"),
  )

  cell = "Ana Ruiz, hours in Gala North"
  tab = open_tab("/")
  if each(true, false) {
    fill(tab, cell, typed)
  } else {
    tab.paste("Ana Ruiz, bins in Gala North", "5\t{typed}")
  }

  warning =
    "“{typed}” was read as decimal hours, which is {taken}. Type {decimal} if you meant {clock}."
  expect tab.count(css(".toast"), showing: warning) == 1 and tab.value(cell) == taken
}

test "other hours get no warning" {
  cell = "Ana Ruiz, hours in Gala North"
  tab = open_tab("/")
  for typed in ["7.25", "7.5", "7.50", "7.33", "7.6", "7.75", "7.00", "7:20", "1.34"] {
    fill(tab, cell, typed)
    expect tab.count(css(".toast")) == 0
  }

  expect tab.value(cell) == "1:20"
}
