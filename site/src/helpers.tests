// Steps that the page tests share. Their figures for the sample day were worked out apart from the
// page, in exact fractions.
import json
import test_tabs { BrowserTab, css, open_tab, role }
import ./rules/day { Day }
import ./rules/example_days { usual_day }

// An open page hears of these as it would of another tab's saves.
pub fn store_days(tab: BrowserTab, days: [Day]) {
  for day in days { tab.store_file("days/{day.date}", json.encode(day).bytes) }
}

// Opens a new tab in a browser that has these days. It starts on the latest, with nothing to undo.
pub fn open_with_days(days: [Day]) -> BrowserTab {
  first = open_tab("/")
  store_days(first, days)
  first.close()
  open_tab("/")
}

// Reloads September 24, on which Kai has 6 bins in 8 hours and Noor has 4.
pub fn open_usual_day() -> BrowserTab {
  tab = open_with_days([usual_day(24)])
  tab.reload()
  tab
}

// Types in a new September 24, on which Kai has 6 bins at $30 in 8 hours, and Noor has none yet.
pub fn open_own_day() -> BrowserTab {
  tab = open_tab("/")
  tab.click("Start your own tally")
  tab.type("Date", "2026-09-24")
  tab.type("Hourly floor for the day", "18")
  tab.click("Start")
  add_block(tab, "Gala", "30")
  add_people(tab, "Add pickers", "Kai, Noor,")
  fill(tab, "Kai, bins in Gala", "6")
  fill(tab, "Kai, hours in Gala", "8")
  tab
}

pub fn go_to(tab: BrowserTab, section: Str) { tab.click(role(:tab, section)) }

pub fn open_day(tab: BrowserTab, date: Str) {
  tab.click("Days")
  tab.click(css("[role=menuitemradio]", showing: date))
}

// Types in a field that's saved when it's left, such as a cell or a setting, and leaves it.
pub fn fill(tab: BrowserTab, field: Str, text: Str) {
  tab.type(field, text)
  tab.press("tab")
}

// The keys have spaces between them, as in "7 enter ctrl+z".
pub fn press_keys(tab: BrowserTab, keys: Str) {
  for key in keys.words() { tab.press(key) }
}

// The ticked rows of a dialog's list.
pub fn ticked(tab: BrowserTab) -> List<Text> { tab.texts(css("dialog li:has(:checked)")) }

// The bins and hours of each block, and then the day's bins, hours, top-ups and pay.
pub fn totals(tab: BrowserTab) -> Text { tab.texts(css(".totals td")).join(" ") }

pub fn day_pay(tab: BrowserTab) -> Text { tab.texts(css(".totals .pay")).join(" ") }

pub const sample_totals = "25 28:00 10 17:30 13 24:30 48 70:00 $32.16 $1,621.68"

// The four figures above the grid: bins, pay, the shed and the rates.
pub fn summary(tab: BrowserTab) -> List<Text> { tab.texts(css(".summary li")) }

pub fn add_block(tab: BrowserTab, name: Str, rate: Str) {
  tab.click("Add a block")
  tab.type("Name", name)
  tab.type("Rate for a bin", rate)
  tab.click("Add")
}

// `button` is the one that adds pickers, or the one that adds a team.
pub fn add_people(tab: BrowserTab, button: Str, names: Str) {
  tab.click(button)
  tab.type("Names", names)
  tab.click("Add")
}

pub fn line_names(tab: BrowserTab) -> List<Text> { tab.texts(css(".line-name")) }

pub fn start_day(tab: BrowserTab, date: Str) {
  tab.click("New day")
  tab.type("Date", date)
  tab.click("Start")
}

// Changes a name in what's saved for September 24, as an earlier version's restore could have.
pub fn respell(tab: BrowserTab, name: Str, spelling: Str) {
  saved = tab.stored_file("days/2026-09-24")?.text() else panic("the day was saved")
  tab.store_file("days/2026-09-24", saved.replace(name, spelling).bytes)
  tab.reload()
}

pub fn change_date(tab: BrowserTab, date: Str) {
  tab.click("More")
  tab.click("Change this day's date")
  tab.type("Date", date)
  tab.click("Save")
}

pub fn answer_delete(tab: BrowserTab, answer: Str) {
  tab.click("More")
  tab.click("Delete this day")
  tab.click(answer)
}
