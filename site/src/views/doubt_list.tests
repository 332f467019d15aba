import test_tabs { css, open_tab }
import ../helpers { add_block, add_people, fill, open_own_day, sample_totals, totals }

with test_tabs

test "bins with no hours are pointed out until the hours are typed" {
  tab = open_tab("/")
  fill(tab, "Devon Clarke, bins in Gala North", "2")
  expect tab.texts(css(".doubts li")) == [
    "Devon Clarke has bins but no hours in Gala North, so the floor and breaks leave that time out.",
  ]
  expect tab.name_of(css(".missing input")) == "Devon Clarke, hours in Gala North"
  fill(tab, "Devon Clarke, hours in Gala North", "2")
  expect tab.count(css(".doubts, .missing")) == 0
}

test "a forgotten partner, missing bins and a very long day are pointed out" {
  tab = open_tab("/")
  fill(tab, "Marta Ortega, team hours in Gala North", "")
  fill(tab, "Ana Ruiz, hours in Old Fuji", "6:01")
  expect tab.texts(css(".doubts li")) == [
    "Ana Ruiz has hours but no bins in Old Fuji.",
    "Marta Ortega has no hours with their team, and so gets none of its bins.",
    "Ana Ruiz has 14:01 hours in one day.",
  ]
}

test "a pair's bins are shared evenly until they have hours" {
  tab = open_tab("/")
  fill(tab, "Luis Ortega & Marta Ortega, bins in Old Fuji", "3")
  expect tab.has_text(
    css(".doubts li"),
    "Luis Ortega and Marta Ortega have bins but no hours in Old Fuji",
  )
  expect tab.texts(css("[data-role=member]"))[0].starts_with("Luis Ortega 5.68 1.50 7.18 8:00 ")
}

test "a teammate's hours that are forgotten in one block are pointed out until they're typed" {
  tab = open_own_day()
  tab.paste("Kai, bins in Gala", "\t")
  add_block(tab, "Fuji", "30")
  add_people(tab, "Add a pair or team", "Kai, Noor,")
  tab.paste("Kai & Noor, bins in Gala", "6\t\t6\t\n\t4\t\t4\n\t4\t\t")
  expect tab.texts(css(".doubts li"))
    == ["Noor has no hours in Fuji, and so gets none of their team's bins there."]
  expect tab.texts(css("tbody .pay")) == ["$281.25", "$93.75"]

  fill(tab, "Noor, team hours in Fuji", "4")
  expect tab.count(css(".doubts")) == 0 and tab.texts(css("tbody .pay")) == ["$187.50", "$187.50"]

  fill(tab, "Noor, team hours in Gala", "")
  fill(tab, "Noor, team hours in Fuji", "")
  expect tab.texts(css(".doubts li"))
    == ["Noor has no hours with their team, and so gets none of its bins."]
}

test "a teammate who picked the block alone isn't pointed out, but one who left early is" {
  tab = open_tab("/")
  expect tab.value("Sione Tui, team hours in Honeycrisp") == ""
  expect tab.count(css(".doubts")) == 0 and totals(tab) == sample_totals
  fill(tab, "Joel Baptiste, team hours in Old Fuji", "")
  expect tab.texts(css(".doubts li"))
    == ["Joel Baptiste has no hours in Old Fuji, and so gets none of their team's bins there."]
}
