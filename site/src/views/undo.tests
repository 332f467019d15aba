import test_tabs { BrowserTab, css, open_tab, wait }
import ../helpers {
  day_pay, fill, go_to, open_usual_day, open_with_days, press_keys, sample_totals, totals,
}
import ../payday_steps { weeks }
import ../rules/example_days { day_of }
import ./sections { Section }

with test_tabs

// Chromium has an Undo of its own to get in the way, and asking about layout moves a test there.
fn open_in_chromium() -> BrowserTab {
  tab = open_usual_day()
  _ = tab.bounding_box(css("h1"))
  tab
}

// Each picker's bins and hours, and then their pay.
fn grid(tab: BrowserTab) -> Text {
  ["Kai", "Noor"]
      .map(name => {
        "{tab.value("{name}, bins in Gala")} {tab.value("{name}, hours in Gala")}"
      })
      .join(", ")
    + ": "
    + tab.texts(css("tbody .pay")).join(" ")
}

const usual_grid = "6 8:00, 4 8:00: $187.50 $150.00"

// Leaving the tab saves whatever is in the field that has the focus.
fn saved_grid(tab: BrowserTab) -> Text {
  go_to(tab, "Pay")
  wait(1s)
  tab.reload()
  grid(tab)
}

test "a change can be undone and redone" {
  tab = open_tab("/")
  expect tab.is_disabled("Undo") and tab.is_disabled("Redo")
  fill(tab, "Ana Ruiz, bins in Gala North", "50")
  tab.click("Undo")
  expect totals(tab) == sample_totals and tab.value("Ana Ruiz, bins in Gala North") == "5"
  tab.click("Redo")
  expect tab.value("Ana Ruiz, bins in Gala North") == "50" and tab.is_disabled("Redo")
}

test "the keys for Undo work in a cell, and a paste is one step" {
  tab = open_tab("/")
  tab.paste("Ana Ruiz, bins in Gala North", "1\t2\n3\t4")
  tab.press("ctrl+z")
  expect totals(tab) == sample_totals and tab.is_disabled("Undo")
  tab.press("ctrl+shift+z")
  expect totals(tab).starts_with("18 25:00 ")
}

test "typing a cell's own value again isn't a step" {
  tab = open_tab("/")
  fill(tab, "Ana Ruiz, hours in Gala North", "4")
  expect tab.is_disabled("Undo")
}

test "Undo and Redo are off on Payday and Season, and their steps wait for the day" {
  tab = open_with_days([day_of(24, [("Kai", 0, 0)])])
  fill(tab, "Kai, bins in Gala", "6")
  fill(tab, "Kai, hours in Gala", "8")
  go_to(tab, "Payday")
  tab.type("Overtime limit", "48")
  press_keys(tab, "enter ctrl+z tab ctrl+z")
  expect weeks(tab) == ["Sep 21, 2026 $187.50 due"]
  expect tab.is_disabled("Undo") and tab.is_disabled("Redo")
  go_to(tab, "Season")
  tab.press("ctrl+z")
  expect tab.texts(css(".period .lead b")) == ["$187.50"]

  go_to(tab, "Tally")
  tab.click("Undo")
  expect tab.value("Kai, bins in Gala") == "6" and tab.value("Kai, hours in Gala") == ""
  tab.click("Redo")
  go_to(tab, "Payday")
  expect weeks(tab) == ["Sep 21, 2026 $187.50 due"] and tab.value("Overtime limit") == "48"
}

test "a button or a key takes its step just on the tabs that show the day's figures" {
  section = Section.all[each(0..Section.all.size)]
  (button, keys, bins) = each(("Undo", "ctrl+z", "6"), ("Redo", "ctrl+y", "8"))
  tab = open_with_days([day_of(24, [("Kai", 6, 480)])])
  for count in ["7", "8"] { fill(tab, "Kai, bins in Gala", count) }
  tab.click("Undo")
  go_to(tab, section.label)
  is_in_sight = tab.count(css(".summary")) > 0
  expect tab.is_enabled(button) == is_in_sight
  tab.press(keys)
  go_to(tab, "Tally")
  expect tab.value("Kai, bins in Gala") == if is_in_sight { bins } else { "7" }
}

test "a count that Undo brought back isn't doubled by Ctrl+Z in another cell" {
  tab = open_in_chromium()
  tab.click("Kai, bins in Gala")
  press_keys(tab, "delete enter")
  if each(true, false) { tab.press("ctrl+z") } else { tab.click("Undo") }
  tab.click("Noor, bins in Gala")
  press_keys(tab, "5 ctrl+z ctrl+z")
  expect grid(tab) == usual_grid and saved_grid(tab) == usual_grid
}

test "a count that Escape brought back isn't doubled by Ctrl+Z in a setting or a form" {
  tab = open_in_chromium()
  tab.click("Kai, bins in Gala")
  press_keys(tab, "delete escape")
  place = each("Standby", "Add pickers")
  tab.click(place)
  tab.press("ctrl+z")
  if place == "Add pickers" { tab.click("Cancel") }
  expect grid(tab) == usual_grid and saved_grid(tab) == usual_grid
}

test "in a setting, the keys take back that setting, and then the change before it" {
  tab = open_in_chromium()
  (setting, text, before, pay) = each(
    ("Standby", "1", "", "$233.75 $168.00"),
    ("Hourly floor", "19", "18.00", "$218.75 $158.34"),
  )
  tab.click("Kai, bins in Gala")
  press_keys(tab, "7 enter")
  tab.type(setting, text)
  tab.press("enter")
  expect grid(tab) == "7 8:00, 4 8:00: {pay}"
  tab.press("ctrl+z")
  expect grid(tab) == "7 8:00, 4 8:00: $218.75 $150.00" and tab.value(setting) == before
  tab.press("ctrl+z")
  expect grid(tab) == usual_grid and tab.is_focused(setting)
  press_keys(tab, "ctrl+y ctrl+y")
  expect saved_grid(tab) == "7 8:00, 4 8:00: {pay}"
}

test "in the grid, Ctrl+Z takes back the typing, and then each change in turn" {
  tab = open_in_chromium()
  tab.click("Kai, bins in Gala")
  press_keys(tab, "7 tab 9 tab 5 ctrl+z")
  expect grid(tab) == "7 9:00, 4 8:00: $217.78 $150.00"
  tab.press("ctrl+z")
  expect grid(tab) == "7 8:00, 4 8:00: $218.75 $150.00"
  tab.press("ctrl+z")
  expect grid(tab) == usual_grid and saved_grid(tab) == usual_grid
}

test "Redo doesn't add the last receipt's bins to those that are being typed" {
  field = "Bins received from Gala"
  tab = open_in_chromium()
  go_to(tab, "Shed")
  tab.click(field)
  press_keys(tab, "6 enter")
  tab.click(field)
  press_keys(tab, "6 ctrl+z ctrl+z")
  expect tab.value(field) == ""
  press_keys(tab, "ctrl+y ctrl+y")
  expect tab.value(field) == "6" and tab.texts(css(".counts")) == ["10 tallied 6 received"]
}

test "typing that's taken back isn't refused, saved or asked about" {
  tab = open_in_chromium()
  field = each("Kai, hours in Gala", "Hourly floor", "Standby")
  before = tab.value(field)
  tab.type(field, "rain")
  tab.press("ctrl+z")
  expect tab.value(field) == before and tab.is_disabled("Undo")
  if each(true, false) { tab.press("tab") }
  expect tab.count(css(".toast")) == 0
  tab.reload()
  expect tab.browser_messages().is_empty() and grid(tab) == usual_grid
}

// The test's way of emptying a field is like a browser's autofill, in that no key is pressed.
test "Ctrl+Z takes back what got into a setting without a key, and not the change before it" {
  tab = open_in_chromium()
  tab.type("Standby", "1")
  tab.press("enter")
  tab.type("Standby", "")
  tab.press("ctrl+z")
  expect tab.value("Standby") == "1:00" and tab.is_disabled("Redo")
}

test "a setting that's typed back to how it was has no typing left to take back" {
  tab = open_in_chromium()
  tab.click("Kai, bins in Gala")
  press_keys(tab, "7 enter")
  tab.click("Standby")
  press_keys(tab, "1 backspace ctrl+z")
  expect grid(tab) == usual_grid
}

test "a setting that's entered a second time has no typing left to take back" {
  tab = open_in_chromium()
  for _ in 0..2 {
    tab.type("Hourly floor", "19")
    tab.press("enter")
  }

  tab.press("ctrl+z")
  expect tab.value("Hourly floor") == "18.00"
}

test "a setting that was refused has no typing left, and the keys leave it ready to be retyped" {
  tab = open_in_chromium()
  tab.click("Kai, bins in Gala")
  press_keys(tab, "7 enter")
  tab.click("Hourly floor")
  press_keys(tab, "ctrl+a x enter")
  expect tab.has_text(css(".toast"), "The hourly floor wasn't changed.")
  tab.press("ctrl+z")
  expect grid(tab) == usual_grid and day_pay(tab) == "$337.50"
  press_keys(tab, "2 0 enter")
  expect tab.value("Hourly floor") == "20" and day_pay(tab) == "$354.17"
  tab.press("meta+z")
  expect day_pay(tab) == "$337.50"
  tab.press("meta+shift+z")
  expect day_pay(tab) == "$354.17"
}

test "Ctrl+Z on a form's tick box changes neither the form nor the day behind it" {
  sparse = "Sparse: add $5.00 a bin"
  tab = open_in_chromium()
  tab.click("Kai, bins in Gala")
  press_keys(tab, "7 enter")
  tab.click("Change Gala")
  tab.click(sparse)
  expect tab.is_focused(sparse)
  tab.press("ctrl+z")
  tab.click("Save")
  expect tab.count(css("dialog, .toast")) == 0
  expect grid(tab) == "7 8:00, 4 8:00: $255.21 $150.00" and day_pay(tab) == "$405.21"
}

test "each field of a form takes back its own typing, and the form saves what it then shows" {
  tab = open_in_chromium()
  tab.click("Change Gala")
  press_keys(tab, "end x tab 4 0 shift+tab ctrl+z ctrl+z")
  expect tab.value("Name") == "Gala" and tab.value("Rate for a bin") == "40"

  // Here the keys are pressed on the form's tick box.
  press_keys(tab, "tab tab ctrl+z ctrl+z")
  tab.click("Save")
  expect tab.texts(css("th.block")) == ["Gala $40.00 a bin"]
}

test "in the overtime limit, Ctrl+Z takes back typing, and not a limit that has been set" {
  tab = open_in_chromium()
  go_to(tab, "Payday")
  tab.type("Overtime limit", each("48", "40"))
  tab.press("ctrl+z")
  expect tab.value("Overtime limit") == "40"
  tab.press("tab")
  expect tab.has_text(css(".limit"), "It follows the week before")
  tab.type("Overtime limit", "48")
  press_keys(tab, "enter ctrl+z tab")
  expect tab.value("Overtime limit") == "48"
}

// The cells and settings that the next test types in. The page writes `ending` after a number.
table Figure | label: Str           | usual: Int | ending: Str | can_be_blank: Bool {
  kai_bins   | "Kai, bins in Gala"  | 6          | ""          | true
  kai_hours  | "Kai, hours in Gala" | 8          | ":00"       | true
  noor_bins  | "Noor, bins in Gala" | 4          | ""          | true
  standby    | "Standby"            | 0          | ":00"       | true
  floor      | "Hourly floor"       | 18         | ".00"       | false
  paid_break | "Paid break"         | 10         | ""          | false
}

table OtherField | opener: Str    | label: Str                | closer: Str {
  receipt        | "Packing shed" | "Bins received from Gala" | "Bins picked"
  names          | "Add pickers"  | "Names"                   | "Cancel"
  rate           | "Change Gala"  | "Rate for a bin"          | "Cancel"
}

// 0 is a field that's cleared, where that's allowed.
type Digit = Int where 0 <= it <= 9

type Action =
  | type_in(Figure, Digit)
  | enter(Figure, Digit)
  | key(Step)
  | button(Step)
  | keys_elsewhere(OtherField, Digit, Step)

type Actions = List<Action> where 6 <= it.size <= 12

// Each version of the day that was entered, as a number for each Figure, and which is the present
// one. `typing` is what's in a field and not yet in the day.
data Versions { all: List<List<Int>>, at: Int = 0, typing: (Figure, Int)? = none }

fn Versions.shown(self) -> List<Int> {
  var figures = copy @all[@at]
  if @typing is some((figure, number)) { figures[Int(figure)] = number }
  figures
}

fn Versions.leave_field(edit self) {
  entered = @shown()
  @typing = none
  if entered == @all[@at] { return }
  @at += 1
  @all.truncate(@at)
  @all.push(entered)
}

fn Versions.can_take(self, step: Step) -> Bool {
  if step == :undo { @at > 0 } else { @at + 1 < @all.size }
}

fn Versions.press_button(edit self, step: Step) {
  if not @can_take(step) { return }
  @leave_field()
  if @can_take(step) {
    @at += if step == :undo { -1 } else { 1 }
  }
}

table keys_for(step: Step) -> Str {
  :undo => "ctrl+z"
  :redo => "ctrl+y"
}

fn figures(tab: BrowserTab) -> List<Int> {
  Figure.all.map(figure => {
    text = tab.value(figure.label)
    if text.is_empty() {
      0
    } else {
      (text.strip_suffix(figure.ending) else text).to_int() else panic("nobody entered {text}")
    }
  })
}

fn type_digit(tab: BrowserTab, edit versions: Versions, figure: Figure, digit: Digit) {
  tab.click(css("h1"))
  versions.leave_field()
  number = if figure.can_be_blank { digit } else { max(digit, 1) }
  tab.type(figure.label, if number == 0 { "" } else { "{number}" })
  reads_as_saved =
    number == versions.shown()[Int(figure)] and (number == 0 or figure.ending.is_empty())
  if not reads_as_saved { versions.typing = (figure, number) }
}

fn act(tab: BrowserTab, edit versions: Versions, action: Action) {
  match action {
    :type_in(figure, digit) => type_digit(tab, edit versions, figure, digit)
    :enter(figure, digit) => {
      type_digit(tab, edit versions, figure, digit)
      tab.press("enter")
      versions.leave_field()
    }
    :key(step) => {
      tab.press(keys_for(step))
      if step == :redo or versions.typing.take() is none { versions.press_button(step) }
    }
    :button(step) => if versions.can_take(step) {
      tab.click(if step == :undo { "Undo" } else { "Redo" })
      versions.press_button(step)
    }
    :keys_elsewhere(field, digit, last) => {
      tab.click(field.opener)
      versions.leave_field()
      before = tab.value(field.label)
      tab.type(field.label, "{digit}")
      press_keys(tab, "ctrl+z ctrl+z {keys_for(last)} {keys_for(last)}")
      expect tab.is_focused(field.label)
      expect tab.value(field.label) == if last == :undo { before } else { "{digit}" }
      tab.click(field.closer)
    }
  }
}

// This moves to Chromium by itself if the page ever leaves one of these keys to the browser.
test "wherever they're pressed, Undo and Redo only step through the day as it was" (
  actions: Actions,
) {
  set_time_limit(120s)
  tab = open_usual_day()
  var versions = Versions { all: [Figure.all.map(figure => figure.usual)] }

  // It ends by going back some way, through whatever the other actions have left.
  for action in actions + List.filled(3, Action.key(:undo)) {
    act(tab, edit versions, action)
    expect figures(tab) == versions.shown()
    expect tab.is_enabled("Undo") == versions.can_take(:undo)
    expect tab.is_enabled("Redo") == versions.can_take(:redo)
  }

  _ = saved_grid(tab)
  expect figures(tab) == versions.shown()
}
