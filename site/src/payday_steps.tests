// Steps that the page tests of weekly pay share.
import json
import test_tabs { BrowserTab, css, open_tab, role }
import ./rules/day { Day }

// Opens Payday in a browser that has these days, on the latest of them.
pub fn open_payday(days: [Day]) -> BrowserTab {
  first = open_tab("/")
  for day in days { first.store_file("days/{day.date}", json.encode(day).bytes) }
  first.close()
  tab = open_tab("/")
  go_to(tab, "Payday")
  tab
}

pub fn go_to(tab: BrowserTab, section: Str) { tab.click(role(:tab, section)) }

pub fn open_day(tab: BrowserTab, date: Str) {
  tab.click("Days")
  tab.click(css("[role=menuitemradio]", showing: date))
}

pub fn weeks(tab: BrowserTab) -> List<Text> { tab.texts(css(".weeks li")) }

pub fn week_rows(tab: BrowserTab) -> List<Text> { tab.texts(css(".week-table tbody tr")) }
