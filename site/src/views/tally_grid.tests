import test_tabs { BrowserTab, css, open_tab }
import ../helpers { fill, open_with_days, sample_totals, totals }
import ../rules/day { Day }
import ../rules/example_days { september }
import ../rules/pay { Terms }

with test_tabs

test "the grid shows each picker's shares, day and pay" {
  tab = open_tab("/")
  expect tab.texts(css(".block"))
    == ["Gala North $28.00 a bin", "Honeycrisp $42.00 a bin", "Old Fuji $31.00 a bin Sparse"]
  expect tab.texts(css(".tally tbody tr")) == [
    "Ana Ruiz 8 8:00 $277.09",
    "Tomás Vega 8 8:00 $239.59",
    "Mei Lin 5 8:00 $2.00 $154.17",
    "Devon Clarke 4 8:00 $24.00 $154.17",
    "Sione Tui 4.66 7:30 $185.56",
    "Pair 15:30 Shared by hours",
    "Luis Ortega 5.68 5.68 8:00 $165.60",
    "Marta Ortega 5.32 5.32 7:30 $155.66",
    "Team of 3 9:00 9:00 Shared by hours",
    "Priya Nair 2.22 1.67 3.89 8:00 $3.00 $154.17",
    "Joel Baptiste 1.78 1.67 3.45 7:00 $3.16 $135.67",
    "Sione Tui 1.66 Counted above",
  ]
  expect tab.value("Mei Lin, bins in Old Fuji") == "2"
  expect tab.value("Mei Lin, hours in Old Fuji") == "4:30"
  expect totals(tab) == sample_totals
}

test "changing one partner's hours shares the pair's bins again" {
  tab = open_tab("/")
  fill(tab, "Marta Ortega, team hours in Gala North", "3.0")
  expect tab.value("Marta Ortega, team hours in Gala North") == "3:00"
  expect tab.texts(css("[data-role=member]"))[..2]
    == ["Luis Ortega 8 8 8:00 $233.34", "Marta Ortega 3 3 3:00 $88.67"]
}

test "a count that can't be read is refused with a reason, and the cell keeps what it had" {
  tab = open_tab("/")
  fill(tab, "Ana Ruiz, bins in Gala North", "4.5")
  expect tab.has_text(css(".toast"), "“4.5” isn't a whole number of bins")
  expect tab.value("Ana Ruiz, bins in Gala North") == "5" and totals(tab) == sample_totals
}

test "a picker whose bins are cleared is still paid the floor" {
  tab = open_tab("/")
  fill(tab, "Devon Clarke, bins in Old Fuji", "")
  expect tab.texts(css(".tally tbody tr"))[3] == "Devon Clarke 0 8:00 $148.00 $154.17"
}

test "the checks under each block follow the typing" {
  tab = open_tab("/")
  expect tab.texts(css(".checks div"))
    == ["Shed agrees", "Shed is 1 short", "Shed agrees Rate too low"]
  fill(tab, "Priya Nair & Joel Baptiste & Sione Tui, bins in Old Fuji", "6")
  expect tab.texts(css(".checks div")) == ["Shed agrees", "Shed is 1 short", "Shed is 1 short"]
}

fn print_tally(tally: Tally, width: Int) -> BrowserTab {
  tab = open_with_days([Day { date: september(24), tally }])
  tab.resize(width, 960)
  tab.set_printing(true)
  tab
}

fn right_edge(tab: BrowserTab) -> F64 {
  tab.bounding_boxes(css(".tally :is(th, td)")).map(box => box.x + box.width).max() else 0.0
}

test "a printout has all of eight blocks, and the whole day" {
  var tally = Tally { terms: Terms { floor: 18 } }
  tally.add_pickers(["Kai"])
  names = ["Gala", "Fuji", "Cosmic", "Envy", "Jazz", "Ambrosia", "Braeburn", "Honeycrisp"]
  for i, name in names {
    block = tally.add_block(name, 30, false)
    tally.set_bins(1, block, if i == 0 { 6 } else { 1 })
    tally.set_minutes(1, "Kai", block, if i == 0 { 480 } else { 60 })
  }

  tab = print_tally(tally, 720)
  expect right_edge(tab) <= 720.0 and not tab.overflows_horizontally(css("html"))
  expect tab.texts(css(".block")) == names.map(name => "{name} $30.00 a bin")

  // A button would be missing from the heading on a second sheet.
  expect not tab.is_visible("Change Gala")
  expect tab.texts(css(".tally tbody .typed")).join(" ") == "6 8:00" + " 1 1:00".repeat(7)
  expect tab.texts(css(".tally tbody .day")) == ["13", "15:00", "", "$407.34"]

  tab.set_printing(false)
  expect tab.is_visible("Change Gala")
  expect tab.count(css(".tally")) == 1 and tab.value("Kai, bins in Honeycrisp") == "1"
}

test "a printout has the count that's still in its cell" {
  tab = open_tab("/")
  tab.type("Ana Ruiz, bins in Gala North", "7")
  tab.set_printing(true)
  expect tab.texts(css(".tally tbody tr"))[0].starts_with("Ana Ruiz 7 4:00 3 4:00 10 8:00 ")
}

// Upright A4 is 718 pixels wide inside a browser's usual margins, and 640 inside ones of 2 cm.
test "however many blocks there are, each is printed once, on the paper and beside the names" {
  set_time_limit(120s)
  (block_count, width) = (each(0, 1, 3, 4, 5, 6, 8, 9, 10, 23), each(640, 718))
  names: List<Text> = ["María Guadalupe Hernández de la Cruz", "W".repeat(60)]
  var tally = Tally { terms: Terms { floor: 18 } }
  tally.add_team(names)
  for i in 1..=block_count {
    block = tally.add_block("{"Honeycrisp".repeat(1 + i % 4)} {i}", 1000, i % 2 == 0)
    tally.set_bins(1, block, 1000 - i)
    for name in names { tally.set_minutes(1, name, block, 1440 - i) }
  }

  tab = print_tally(tally, width)
  expect right_edge(tab) <= F64(width)
  expect not tab.overflows_horizontally(css("html, .tally :is(th, td)"))
  expect tab.texts(css(".tally tbody th"))
    == tab.texts(css(".tally")).flat_map(_ => ["Pair"] + names)
  expect tab.texts(css("[data-role=team] .typed")).join(" ")
    == tally.blocks.map(block => "{tally.bins_in(block.id)}").join(" ")

  parts = [".block", ".totals td", ".checks div", ".tally .day"]
  printed = parts.map(part => tab.texts(css(part)))
  tab.set_printing(false)
  expect printed == parts.map(part => tab.texts(css(part)))
}
