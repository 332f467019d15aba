import test_tabs { css, open_tab }
import ../helpers { add_block, fill, go_to, summary }

with test_tabs

test "each block lists what its pickers made by the hour" {
  tab = open_tab("/")
  add_block(tab, "Pink Lady", "30")
  go_to(tab, "Rates")
  expect tab.texts(css(".rate-card .badge")) == ["High enough", "High enough", "Too low"]
  expect tab.texts(css(".finding")) == [
    "$28.00 a bin. Under the floor: 0 of 5.",
    "$42.00 a bin. Under the floor: 0 of 4.",
    "$31.00 a bin. Under the floor: 5 of 6.",
    "$30.00 a bin. Nobody has hours here yet.",
  ]
  expect tab.texts(css("[aria-label='Old Fuji'] li")) == [
    "Tomás Vega $20.66",
    "Sione Tui $17.22",
    "Priya Nair $17.22",
    "Joel Baptiste $17.22",
    "Devon Clarke $15.50",
    "Mei Lin $13.77",
  ]
  expect tab.count(css("li.under")) == 5
}

test "a picker's mark and the floor's line are on the scale of the fastest" {
  tab = open_tab("/")
  go_to(tab, "Rates")

  // Mei made $13.77 an hour in Old Fuji, and Ana made $35.00 in Gala North.
  mei = "[aria-label='Old Fuji'] li:last-child"
  track = tab.bounding_box(css("{mei} .track"))
  expect (tab.bounding_box(css("{mei} .stem")).width - track.width * 13.77 / 35.0).abs() < 1.0
  expect (tab.bounding_box(css("{mei} .floor")).x - track.x - track.width * 18.5 / 35.0).abs() < 1.0
}

test "the suggested rate costs what it says, and is then high enough" {
  tab = open_tab("/")
  go_to(tab, "Rates")

  // The team filled 5 bins in 9 hours, and so needs $33.30 a bin.
  expect tab.texts(css(".suggestion p")) == [
    "At $33.50 a bin, at least half would reach the floor. The day would cost $14.97 more, with $18.16 less in top-ups.",
  ]
  tab.click("Pay $33.50 a bin")
  expect summary(tab)[1] == "To pay $1,636.65 $14.00 tops up 1 picker"
  expect tab.texts(css(".finding"))[2] == "$33.50 a bin. Under the floor: 2 of 6."
  expect tab.count(css(".suggestion")) == 0
}

test "no rate is suggested for a block that has hours and no bins" {
  tab = open_tab("/")
  add_block(tab, "Pink Lady", "30")
  fill(tab, "Ana Ruiz, hours in Pink Lady", "1")
  go_to(tab, "Rates")
  expect tab.has_text(
    css("[aria-label='Pink Lady'] .suggestion"),
    "No rate would lift half of them",
  )
}
