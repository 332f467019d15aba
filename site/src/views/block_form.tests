import test_tabs { css, open_tab, role, wait }
import ../helpers { add_block, fill, go_to, open_own_day, sample_totals, totals }

with test_tabs

test "a new block gets its columns, and pays its own rate" {
  tab = open_tab("/")
  add_block(tab, " Pink  Lady ", "50")
  fill(tab, "Ana Ruiz, bins in Pink Lady", "1")
  expect tab.texts(css(".block")).last() == "Pink Lady $50.00 a bin"
  expect tab.texts(css(".tally tbody tr"))[0] == "Ana Ruiz 9 8:00 $329.17"
}

test "a block needs a rate and a name of its own" {
  (name, rate, message) = each(
    (" ", "30", "Give the block a name."),
    ("old fuji", "30", "There's already a block called old fuji."),
    ("Pink Lady", "", "Say what a bin from this block pays."),
    ("Pink Lady", "lots", "Type an amount from $0.01 to $1,000"),
  )

  tab = open_tab("/")
  add_block(tab, name, rate)
  expect tab.has_text(role(:dialog), message)
  tab.click("Cancel")
  expect tab.count(css(".block")) == 3 and tab.is_disabled("Undo")
}

test "marking a block as sparse adds the bonus to each bin" {
  tab = open_tab("/")
  tab.click("Change Gala North")
  tab.click("Sparse: add $5.00 a bin")
  tab.click("Save")
  expect tab.texts(css(".block"))[0] == "Gala North $33.00 a bin Sparse"

  // She has 5 bins at $33 and 3 at $42, and 20 minutes of breaks at that pace.
  expect tab.texts(css(".tally tbody tr"))[0] == "Ana Ruiz 8 8:00 $303.13"
}

test "a block with work in it is removed only after a warning" {
  tab = open_tab("/")
  for answer in ["Cancel", "Remove"] {
    expect totals(tab) == sample_totals
    tab.click("Change Old Fuji")
    tab.click("Remove block")
    expect tab.has_text(css("dialog"), "Its 13 bins and 24:30 hours won't be paid")
    tab.click(answer)
  }

  expect totals(tab).starts_with("25 28:00 10 17:30 35 45:30 ")
}

test "a new block doesn't inherit a removed one's receipts" {
  tab = open_tab("/")
  tab.click("Change Old Fuji")
  tab.click("Remove block")
  tab.click("Remove")
  add_block(tab, "Pink Lady", "30")
  go_to(tab, "Shed")
  expect tab.texts(css(".counts")).last() == "0 tallied 0 received"
}

test "a new block can be sparse from the start" {
  tab = open_tab("/")
  tab.click("Add a block")
  tab.type("Name", "Young trees")
  tab.type("Rate for a bin", "30")
  tab.click("Sparse: add $5.00 a bin")
  tab.click("Add")
  expect tab.texts(css(".block")).last() == "Young trees $35.00 a bin Sparse"
}

test "renaming a block doesn't put back a rate that another tab has raised" {
  first = open_own_day()
  second = open_tab("/")
  first.click("Change Gala")
  second.click("Change Gala")
  second.type("Rate for a bin", "40")
  second.click("Save")
  wait(1s)
  first.type("Name", "Gala North")
  first.click("Save")
  wait(1s)
  expect second.has_text(css(".block"), "$40.00 a bin")
}

test "blocks aren't matched as pickers are" {
  tab = open_own_day()
  for name in ["Tu'i", "Tuʻi"] { add_block(tab, name, "28") }
  expect tab.texts(css(".block"))[1..] == ["Tu'i $28.00 a bin", "Tuʻi $28.00 a bin"]
}
