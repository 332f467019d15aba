import test_tabs { BrowserTab, css }
import ../helpers { add_people, fill, go_to, line_names, open_own_day, open_with_days, start_day }
import ../rules/example_days { day_of, with_standby }

with test_tabs

// Kai made $187.50 on the 24th. On the 25th he's topped up from $126 to $150, and Noor makes $60.
fn open_season() -> BrowserTab {
  tab = open_own_day()
  start_day(tab, "2026-09-25")
  tab.paste("Kai, bins in Gala", "4\t8\n2\t2")
  go_to(tab, "Season")
  tab
}

test "the season adds up each picker's days, and a good day doesn't cancel a top-up" {
  tab = open_season()
  expect tab.texts(css(".by-picker tr:has(b)"))
    == ["Kai 2 10 16:00 $24.00 $337.50", "Noor 1 2 2:00 – $60.00"]
  expect tab.texts(css(".days li")) == ["Sep 24 6 bins $187.50", "Sep 25 6 bins $210.00"]
  expect tab.texts(css(".period .lead")) == ["$397.50 for 12 bins over 2 days"]

  full = tab.bounding_boxes(css(".bar"))[0].width
  widths = tab.bounding_boxes(css(".days li:last-child i")).map(box => box.width * 210.0 / full)
  expect (widths[0] - 186.0).abs() < 1.0 and (widths[1] - 24.0).abs() < 1.0

  tab.click("Sep 24")
  expect tab.value("Kai, bins in Gala") == "6"
}

test "the season shows standby pay for a period that has any" {
  var days = List.filled_by(6, i => day_of(21 + i, [("Kai", 6, 480)]))
  days[2] = with_standby(days[2], 120, 15)
  tab = open_with_days(days)
  go_to(tab, "Season")
  expect tab.texts(css(".period .lead"))
    == ["$1,155.00 for 36 bins over 6 days, of which $30.00 is standby"]
  expect tab.texts(css(".by-picker tr:has(b)")) == ["Kai 6 36 48:00 $30.00 – $1,155.00"]
  expect tab.texts(css(".days li"))[2] == "Sep 23 6 bins $217.50"
  full = tab.bounding_boxes(css(".bar"))[0].width
  expect (tab.bounding_box(css(".days .standby")).width * 217.5 / full - 30.0).abs() < 1.0

  tab.type("From", "2026-09-24")
  expect tab.texts(css(".period .lead")) == ["$562.50 for 18 bins over 3 days"]
  expect not tab.has_text(css(".season"), "Standby")
}

test "a pay period includes both of its ends" {
  tab = open_season()
  tab.type("To", "2026-09-24")
  expect tab.texts(css(".period .lead")) == ["$187.50 for 6 bins over 1 day"]
  tab.type("From", "2026-09-25")
  expect tab.is_visible("There are no days between those dates.")
    and tab.is_disabled("Download CSV")
  tab.type("To", "2026-09-25")
  expect tab.texts(css(".period .lead")) == ["$210.00 for 6 bins over 1 day"]
}

test "a pay period's table and CSV leave out the days that were paid before it" {
  tab = open_season()
  tab.type("From", "2026-09-25")
  expect tab.texts(css(".by-picker tr:has(b)"))
    == ["Kai 1 4 8:00 $24.00 $150.00", "Noor 1 2 2:00 – $60.00"]
  tab.click("Download CSV")
  expect tab.downloads()[0].text().lines()[1..] == [
    "2026-09-25,Kai,4,480,20,18.00,120.00,6.00,24.00,150.00,0,0.00",
    "2026-09-25,Noor,2,120,0,18.00,60.00,0.00,0.00,60.00,0,0.00",
  ]
}

test "the CSV has a row for each picker on each day that they worked" {
  tab = open_season()
  tab.click("Download CSV")
  file = tab.downloads()[0]
  expect file.name == "pay-2026-09-24-to-2026-09-25.csv"
  expect file.text().lines()[1..] == [
    "2026-09-24,Kai,6,480,20,18.00,180.00,7.50,0.00,187.50,0,0.00",
    "2026-09-25,Kai,4,480,20,18.00,120.00,6.00,24.00,150.00,0,0.00",
    "2026-09-25,Noor,2,120,0,18.00,60.00,0.00,0.00,60.00,0,0.00",
  ]
}

test "someone who comes back is spelled as they were before" {
  tab = open_own_day()
  start_day(tab, "2026-09-25")
  tab.click("Kai")
  tab.click("Remove the line")
  add_people(tab, "Add pickers", "KAI,")
  expect line_names(tab) == ["Noor", "Kai"]
}

test "a name that's only changed in case is still one picker" {
  tab = open_season()
  go_to(tab, "Tally")
  tab.click("Kai")
  tab.click("Rename")
  tab.type("Name", "KAI")
  tab.click("Save")
  go_to(tab, "Season")
  expect tab.texts(css(".by-picker tr:has(b)"))[0] == "KAI 2 10 16:00 $24.00 $337.50"
}

test "a pay period warns of an earlier day that was left unfinished" {
  tab = open_own_day()
  fill(tab, "Noor, bins in Gala", "3")
  start_day(tab, "2026-09-25")
  go_to(tab, "Season")
  expect tab.texts(css(".doubts")) == ["There are entries to check before you pay, on Sep 24."]
  tab.type("From", "2026-09-25")
  expect tab.count(css(".doubts")) == 0
}
