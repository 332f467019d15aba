// Steps on the Payday tab. Those that any page test may need are in helpers.tests.
import test_tabs { BrowserTab, css }
import ./helpers { go_to, open_day, open_with_days }
import ./rules/day { Day }

pub fn open_payday(days: [Day]) -> BrowserTab {
  tab = open_with_days(days)
  go_to(tab, "Payday")
  tab
}

pub fn weeks(tab: BrowserTab) -> List<Text> { tab.texts(css(".weeks li")) }

pub fn week_rows(tab: BrowserTab) -> List<Text> { tab.texts(css(".week-table tbody tr")) }

pub fn pay_in_full(tab: BrowserTab) {
  tab.click("Record a payment")
  tab.click("Confirm")
}

// Gives Kai 7 bins on the usual week's Tuesday, and Noor 7 hours.
pub fn correct_tuesday(tab: BrowserTab) {
  open_day(tab, "September 22")
  go_to(tab, "Tally")
  tab.paste("Kai, bins in Gala", "7\t8\n4\t7")
  go_to(tab, "Payday")
}

pub fn undo_on_tally(tab: BrowserTab) {
  go_to(tab, "Tally")
  tab.click("Undo")
  go_to(tab, "Payday")
}

pub fn payments(tab: BrowserTab) -> List<Text> { tab.texts(css(".payments summary")) }

pub fn open_payment(tab: BrowserTab, total: Str) {
  tab.click(css(".payments summary", showing: total))
}

pub fn cancel_payment(tab: BrowserTab, total: Str) {
  open_payment(tab, total)
  tab.click("Cancel this payment")
  tab.click("Cancel the payment")
}
