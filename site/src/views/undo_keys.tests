import test_tabs { BrowserTab, css, open_tab, wait }
import ../payday_steps { go_to, store_days }
import ../rules/usual_week { usual_day }

with test_tabs

// Kai has 6 bins in 8 hours and Noor has 4, and there's nothing to undo yet.
fn open_usual_day() -> BrowserTab {
  tab = open_tab("/")
  store_days(tab, [usual_day(24)])
  tab.reload()

  // Asking about layout moves the test to Chromium, which has an Undo of its own to get in the way.
  _ = tab.bounding_box(css("h1"))
  tab
}

fn press_keys(tab: BrowserTab, keys: Str) {
  for key in keys.words() { tab.press(key) }
}

// Each picker's bins and hours, and then their pay.
fn grid(tab: BrowserTab) -> Text {
  ["Kai", "Noor"]
      .map(name => {
        "{tab.value("{name}, bins in Gala")} {tab.value("{name}, hours in Gala")}"
      })
      .join(", ")
    + ": "
    + tab.texts(css("tbody .pay")).join(" ")
}

const usual_grid = "6 8:00, 4 8:00: $187.50 $150.00"

// Leaving the tab saves whatever is in the field that has the focus.
fn saved_grid(tab: BrowserTab) -> Text {
  go_to(tab, "Pay")
  wait(1s)
  tab.reload()
  grid(tab)
}

test "a count that Undo brought back isn't doubled by Ctrl+Z in another cell" {
  tab = open_usual_day()
  tab.click("Kai, bins in Gala")
  press_keys(tab, "delete enter")
  if each(true, false) { tab.press("ctrl+z") } else { tab.click("Undo") }
  tab.click("Noor, bins in Gala")
  press_keys(tab, "5 ctrl+z ctrl+z")
  expect grid(tab) == usual_grid and saved_grid(tab) == usual_grid
}

test "a count that Escape brought back isn't doubled by Ctrl+Z in a setting or a form" {
  tab = open_usual_day()
  tab.click("Kai, bins in Gala")
  press_keys(tab, "delete escape")
  place = each("Standby", "Add pickers")
  tab.click(place)
  tab.press("ctrl+z")
  if place == "Add pickers" { tab.click("Cancel") }
  expect grid(tab) == usual_grid and saved_grid(tab) == usual_grid
}

test "in a setting, the keys take back that setting, and then the change before it" {
  tab = open_usual_day()
  (setting, text, before, pay) = each(
    ("Standby", "1", "", "$233.75 $168.00"),
    ("Hourly floor", "19", "18.00", "$218.75 $158.34"),
  )
  tab.click("Kai, bins in Gala")
  press_keys(tab, "7 enter")
  tab.type(setting, text)
  tab.press("enter")
  expect grid(tab) == "7 8:00, 4 8:00: {pay}"
  tab.press("ctrl+z")
  expect grid(tab) == "7 8:00, 4 8:00: $218.75 $150.00" and tab.value(setting) == before
  tab.press("ctrl+z")
  expect grid(tab) == usual_grid and tab.is_focused(setting)
  press_keys(tab, "ctrl+y ctrl+y")
  expect saved_grid(tab) == "7 8:00, 4 8:00: {pay}"
}

test "in the grid, Ctrl+Z takes back the typing, and then each change in turn" {
  tab = open_usual_day()
  tab.click("Kai, bins in Gala")
  press_keys(tab, "7 tab 9 tab 5 ctrl+z")
  expect grid(tab) == "7 9:00, 4 8:00: $217.78 $150.00"
  tab.press("ctrl+z")
  expect grid(tab) == "7 8:00, 4 8:00: $218.75 $150.00"
  tab.press("ctrl+z")
  expect grid(tab) == usual_grid and saved_grid(tab) == usual_grid
}

test "Redo doesn't add the last receipt's bins to those that are being typed" {
  field = "Bins received from Gala"
  tab = open_usual_day()
  go_to(tab, "Shed")
  tab.click(field)
  press_keys(tab, "6 enter")
  tab.click(field)
  press_keys(tab, "6 ctrl+z ctrl+z")
  expect tab.value(field) == ""
  press_keys(tab, "ctrl+y ctrl+y")
  expect tab.value(field) == "6" and tab.texts(css(".counts")) == ["10 tallied 6 received"]
}
