// Steps that the page tests of weekly pay share.
import json
import test_tabs { BrowserTab, css, open_tab, role }
import ./rules/day { Day }

// Opens Payday in a browser that has these days, on the latest of them.
pub fn open_payday(days: [Day]) -> BrowserTab {
  first = open_tab("/")
  store_days(first, days)
  first.close()
  tab = open_tab("/")
  go_to(tab, "Payday")
  tab
}

pub fn store_days(tab: BrowserTab, days: [Day]) {
  for day in days { tab.store_file("days/{day.date}", json.encode(day).bytes) }
}

pub fn go_to(tab: BrowserTab, section: Str) { tab.click(role(:tab, section)) }

pub fn open_day(tab: BrowserTab, date: Str) {
  tab.click("Days")
  tab.click(css("[role=menuitemradio]", showing: date))
}

pub fn weeks(tab: BrowserTab) -> List<Text> { tab.texts(css(".weeks li")) }

pub fn week_rows(tab: BrowserTab) -> List<Text> { tab.texts(css(".week-table tbody tr")) }

pub fn pay_in_full(tab: BrowserTab) {
  tab.click("Record a payment")
  tab.click("Confirm")
}

// Gives Kai 7 bins on the usual week's Tuesday, and Noor 7 hours.
pub fn correct_tuesday(tab: BrowserTab) {
  open_day(tab, "September 22")
  go_to(tab, "Tally")
  tab.paste("Kai, bins in Gala", "7\t8\n4\t7")
  go_to(tab, "Payday")
}

pub fn undo_on_tally(tab: BrowserTab) {
  go_to(tab, "Tally")
  tab.click("Undo")
  go_to(tab, "Payday")
}

pub fn payments(tab: BrowserTab) -> List<Text> { tab.texts(css(".payments summary")) }

pub fn open_payment(tab: BrowserTab, total: Str) {
  tab.click(css(".payments summary", showing: total))
}

pub fn cancel_payment(tab: BrowserTab, total: Str) {
  open_payment(tab, total)
  tab.click("Cancel this payment")
  tab.click("Cancel the payment")
}
