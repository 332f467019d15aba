import test_tabs { open_tab }
import ./helpers { fill, sample_totals, totals }

with test_tabs

test "a change can be undone and redone" {
  tab = open_tab("/")
  expect tab.is_disabled("Undo") and tab.is_disabled("Redo")
  fill(tab, "Ana Ruiz, bins in Gala North", "50")
  tab.click("Undo")
  expect totals(tab) == sample_totals and tab.value("Ana Ruiz, bins in Gala North") == "5"
  tab.click("Redo")
  expect tab.value("Ana Ruiz, bins in Gala North") == "50" and tab.is_disabled("Redo")
}

test "the keys for Undo work in a cell, and a paste is one step" {
  tab = open_tab("/")
  tab.paste("Ana Ruiz, bins in Gala North", "1\t2\n3\t4")
  tab.press("ctrl+z")
  expect totals(tab) == sample_totals and tab.is_disabled("Undo")
  tab.press("ctrl+shift+z")
  expect totals(tab).starts_with("18 25:00 ")
}

test "typing a cell's own value again isn't a step" {
  tab = open_tab("/")
  fill(tab, "Ana Ruiz, hours in Gala North", "4")
  expect tab.is_disabled("Undo")
}
