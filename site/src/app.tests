import test_tabs { css, open_tab, wait }
import ./helpers {
  add_block, add_people, fill, go_to, open_own_day, open_with_days, press_keys, summary, ticked,
}
import ./payday_steps { payments, weeks }
import ./rules/example_days { september }
import ./rules/pay { Terms }
import ./rules/tally { Tally }
import ./views/sections { Section }

with test_tabs

// README.md gives this as its example, step by step.
test "a first evening goes from an empty browser to a payment" {
  tab = open_tab("/")
  tab.click("Start your own tally")
  tab.type("Hourly floor for the day", "18")
  tab.click("Start")
  add_block(tab, "Gala", "30")
  add_people(tab, "Add pickers", "Kai, Noor")
  tab.click("Kai, bins in Gala")
  press_keys(tab, "6 tab 8 tab 4 tab 8 enter")
  expect tab.texts(css(".tally tbody tr")) == ["Kai 6 8:00 $187.50", "Noor 4 8:00 $24.00 $150.00"]
  expect summary(tab)[1] == "To pay $337.50 $24.00 tops up 1 picker"

  go_to(tab, "Shed")
  tab.type("Bins received from Gala", "9")
  tab.click("Add receipt for Gala")
  expect tab.texts(css(".shed-block .badge")) == ["Shed is 1 short"]
  expect summary(tab)[1] == "To pay $337.50 $24.00 tops up 1 picker"

  go_to(tab, "Payday")
  tab.click("Record a payment")
  expect ticked(tab) == ["Kai $187.50", "Noor $150.00"]
  tab.click("Confirm")
  expect payments(tab) == ["$337.50 to 2 pickers on March 1, 2027"]
  expect weeks(tab) == ["Mar 1, 2027 Nothing due"]
}

// Sixty pickers, a third of them in pairs, each work eight hours in one of eight blocks.
fn busy_day(number: Int) -> Day {
  var busy = Tally { terms: Terms { floor: 18 } }
  for i in 1..=8 { busy.add_block("Block number {i}", 28, i > 6) }
  for i in 0..50 {
    names = ["Picker with a long name {i}", "Partner {i}"][..if i % 5 == 0 { 2 } else { 1 }].map(
      it => copy it
    )
    busy.add_team(names)
    (crew, block) = (busy.crews[i].id, busy.blocks[i % 8].id)
    busy.set_bins(crew, block, (4 + i * number % 5) * names.size)
    for name in names { busy.set_minutes(crew, name, block, 480) }
  }

  Day { date: september(number), tally: busy }
}

fn busy_days(count: Int) -> List<Day> { List.filled_by(count, i => busy_day(i + 1)) }

test "a large crew is all on the grid, the pay table and the season's" {
  set_time_limit(120s)
  tab = open_with_days(busy_days(5))

  // On the fifth, everyone has 4 bins, and so is topped up to 8:20 hours at $18.
  expect summary(tab)[0] == "Bins picked 240 60 pickers, 480:00 hours"
  expect summary(tab)[1].starts_with("To pay $9,000.00 ")
  expect summary(tab)[2] == "Packing shed Waiting No receipt for 8 blocks"
  go_to(tab, "Pay")
  expect tab.count(css(".hourly")) == 60
  go_to(tab, "Season")
  expect tab.count(css(".by-picker tr:has(b)")) == 60 and tab.count(css(".days li")) == 5
}

test "one of a large crew can be paid alone, and then the rest" {
  set_time_limit(120s)
  tab = open_with_days(busy_days(5))
  go_to(tab, "Payday")
  tab.click("Record a payment")
  tab.click("Everyone")

  // That's five days at the floor, and an extra $9 an hour for 1:40.
  tab.click("Partner 0 $765.00")
  expect tab.texts(css(".to-pay")) == ["$765.00 to 1 picker"]
  tab.click("Confirm")
  tab.click("Record a payment")
  expect tab.count(css("dialog li :checked")) == 59
  tab.click("Confirm")
  expect tab.texts(css(".weeks li")) == ["Aug 31, 2026 Nothing due"]
  tab.click("Pay slips")
  expect tab.count(css(".slip")) == 60
}

test "a large crew's payment keeps its total and Confirm in sight, on a laptop or a phone" {
  set_time_limit(120s)
  (width, height) = each((1366, 800), (360, 640))
  tab = open_with_days(busy_days(1))

  // This gives the list a warning, which takes up room too.
  tab.store_file("days/2026-09-02", "nonsense".bytes)
  tab.resize(width, height)
  go_to(tab, "Payday")
  tab.click("Record a payment")
  wait(1s)
  frame = tab.bounding_box(css("dialog"))
  expect frame.y >= 0.0 and frame.y + frame.height <= F64(height)
  for box in tab.bounding_boxes(css("dialog :is(.to-pay, .primary)")) {
    expect box.y >= frame.y and box.y + box.height <= frame.y + frame.height
  }

  // The end of the list can still be reached.
  tab.click(css("dialog li:last-child label"))
  expect tab.has_text(css(".to-pay"), "to 59 pickers")
}

test "the day's settings and four figures are on every tab but Payday and Season" {
  tab = open_own_day()
  for section in ["Payday", "Tally", "Pay", "Season", "Shed", "Rates"] {
    go_to(tab, section)
    shown = (tab.count(css(".terms input")), summary(tab).size)
    expect shown == if section is "Payday" | "Season" { (0, 0) } else { (6, 4) }
  }
}

test "a setting that's still in its field is kept when Payday takes the field away" {
  tab = open_own_day()
  tab.type("Standby", "2")
  go_to(tab, "Payday")
  expect tab.texts(css(".weeks li")) == ["Sep 21, 2026 $217.50 due"]
}

test "with standby, the Pay and Season tables fit a small laptop and paper" {
  set_time_limit(120s)
  tab = open_with_days(busy_days(1))
  fill(tab, "Standby", "1")
  for section in ["Pay", "Season"] {
    go_to(tab, section)
    for (width, is_printing) in [(1024, false), (717, true)] {
      tab.resize(width, 800)
      tab.set_printing(is_printing)
      expect not tab.overflows_horizontally(css("html, .panel, .panel div:has(table)"))
    }

    tab.set_printing(false)
  }
}

test "every tab fits a phone" {
  set_time_limit(120s)
  tab = if each(true, false) { open_tab("/") } else { open_own_day() }
  tab.resize(360, 740)
  for section in Section.all {
    go_to(tab, section.label)
    expect not tab.overflows_horizontally(css("html"))
  }
}

test "every tab of an empty day says something helpful" {
  tab = open_tab("/")
  tab.click("Start your own tally")
  tab.type("Hourly floor for the day", "18")
  tab.click("Start")
  for (section, words) in [
    ("Pay", "Nobody has any bins or hours yet."),
    ("Shed", "Add a block to the tally, and its receipts can go here."),
    ("Rates", "Add a block to the tally, and its rate will be checked here."),
    ("Payday", "Nobody has any bins or hours yet."),
    ("Season", "Nobody has any bins or hours yet."),
    ("Tally", "Where was the picking?"),
  ] {
    go_to(tab, section)
    expect tab.is_visible(words)
  }
}

test "random clicks and keys never break the page" {
  set_time_limit(120s)
  tab = if each(true, false) { open_tab("/") } else { open_own_day() }
  tab.run_random_steps(60)
}
