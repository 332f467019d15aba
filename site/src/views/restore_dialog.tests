import json
import test_tabs { BrowserTab, css, open_tab, wait }
import ../backup_steps { back_up, choose_backup, open_backups, restore_in_empty_browser }
import ../helpers {
  answer_delete, change_date, fill, go_to, open_day, open_own_day, start_day, store_days, ticked,
}
import ../payday_steps { cancel_payment, open_payday, pay_in_full, payments, weeks }
import ../rules/amounts { Bins }
import ../rules/backup
import ../rules/day { Day }
import ../rules/example_days { day_of, usual_days }
import ../rules/ledger { Ledger }

with test_tabs

fn season_total(tab: BrowserTab) -> Text {
  go_to(tab, "Season")
  tab.texts(css(".period .lead b")).join(" ")
}

// The rows of the list of what to restore.
fn listed(tab: BrowserTab) -> List<Text> { tab.texts(css("dialog li")) }

fn toggle(tab: BrowserTab, date: Str) { tab.click(css("dialog li label", showing: date)) }

test "a day whose date was changed is restored only if it's ticked" {
  tab = open_own_day()
  contents = back_up(tab)
  change_date(tab, "2026-09-23")
  choose_backup(tab, contents)
  expect listed(tab) == [
    "September 24, 2026 6 bins $187.50 Everyone has the same bins and hours on September 23, 2026.",
  ]
  expect ticked(tab).is_empty()
  tab.click("Restore")
  expect tab.is_visible("Restored 0 days.") and season_total(tab) == "$187.50"

  choose_backup(tab, contents)
  toggle(tab, "September 24")
  tab.click("Restore")
  expect season_total(tab) == "$375.00"
}

test "deleted days come back only once they're confirmed, or if there are no others" {
  tab = open_own_day()
  for (date, cells) in [("2026-09-25", "4\t8"), ("2026-09-26", "5\t8")] {
    start_day(tab, date)
    tab.paste("Kai, bins in Gala", cells)
  }

  contents = back_up(tab)
  for _ in 0..2 { answer_delete(tab, "Delete") }
  choose_backup(tab, contents)
  expect listed(tab) == ["September 25, 2026 4 bins $150.00", "September 26, 2026 5 bins $156.25"]
  expect ticked(tab) == listed(tab)
  tab.click("Cancel")
  expect season_total(tab) == "$187.50"

  choose_backup(tab, contents)
  toggle(tab, "September 25")
  tab.click("Restore")
  expect tab.is_visible("Restored 1 day, and left the 1 that you already had.")
  expect season_total(tab) == "$343.75"

  phone = open_tab("/", browser: "phone")
  choose_backup(phone, contents)
  expect phone.count(css("dialog")) == 0 and season_total(phone) == "$493.75"
}

test "the list says that a day would replace one that can't be read, even if none can" {
  office = open_own_day()
  start_day(office, "2026-09-25")
  contents = back_up(office)
  tab = if each(true, false) { office } else { open_tab("/", browser: "phone") }
  tab.store_file("days/2026-09-25", "nonsense".bytes)
  tab.reload()
  choose_backup(tab, contents)
  expect ticked(tab).last()
    == "September 25, 2026 0 bins $0.00 It would replace the saved day that can't be read."
  expect tab.count(css("dialog li"), showing: "would replace") == 1
  is_wanted = each(true, false)
  if not is_wanted { toggle(tab, "September 25") }
  tab.click("Restore")
  wait(1s)
  expect (tab.stored_file("days/2026-09-25")?.text() == "nonsense") == not is_wanted
}

// What may have become of a day since it was backed up.
type Fate = kept | changed | deleted | moved | damaged
type Answer = cancel | confirm | confirm_the_opposite

fn stored(tab: BrowserTab, number: Int) -> Text? {
  tab.stored_file("days/2026-09-{number}")?.text()
}

fn picked(number: Int, bins: Bins) -> Day { day_of(number, [("Kai", bins, 0)]) }

// Kai picked as many bins as each date says, so that no two days are alike.
fn three_days() -> Text {
  backup.write([picked(24, 24), picked(25, 25), picked(26, 26)], Ledger {})
}

test "a restore adds just the days that were ticked, and changes no day that can be read" {
  set_time_limit(120s)
  fates = [(24, Fate.all[each(0..Fate.all.size)]), (25, each(Fate.deleted, Fate.moved))]
  tab = open_tab("/")
  store_days(tab, [picked(26, 1)])
  for (number, fate) in fates {
    match fate {
      :kept => store_days(tab, [picked(number, number)])
      :changed => store_days(tab, [picked(number, 2)])
      :deleted => {}
      :moved => store_days(tab, [picked(number - 10, number)])
      :damaged => tab.store_file("days/2026-09-{number}", "nonsense".bytes)
    }
  }

  tab.reload()
  var expected = Map.of([14, 15, 24, 25, 26], number => (number, stored(tab, number)))
  answer = Answer.all[each(0..Answer.all.size)]
  choose_backup(tab, three_days())
  for number, was in expected { expect stored(tab, number) == was }
  for (number, fate) in fates {
    if fate is :kept | :changed { continue }
    if answer == :confirm_the_opposite { toggle(tab, "September {number}") }
    if answer == (if fate == :moved { Answer.confirm_the_opposite } else { :confirm }) {
      expected[number] = json.encode(picked(number, number))
    }
  }

  tab.click(if answer == :cancel { "Cancel" } else { "Restore" })
  wait(1s)
  for number, text in expected { expect stored(tab, number) == text }
}

test "what another tab does while the list is open is left as it is" {
  tab = open_tab("/")

  // The tab stays on the first day that it sees, and would close the list if that were deleted.
  store_days(tab, [picked(27, 1), picked(25, 1)])
  tab.reload()
  other = open_tab("/")
  open_day(other, "Friday, September 25, 2026")
  choose_backup(tab, three_days())
  answer_delete(other, "Delete")
  start_day(other, "2026-09-24")
  wait(1s)
  started = stored(other, 24)
  tab.click("Restore")
  wait(1s)
  expect stored(tab, 24) == started and stored(tab, 25) is none
  expect stored(tab, 26) == json.encode(picked(26, 26))
}

test "a backup carries a payment, which is never added twice or brought back once cancelled" {
  set_time_limit(120s)
  office = open_payday(usual_days())
  unpaid = back_up(office)
  pay_in_full(office)
  paid = back_up(office)

  phone = restore_in_empty_browser("phone", paid)
  expect weeks(phone) == ["Sep 21, 2026 Nothing due"]
  choose_backup(phone, paid)
  expect phone.is_visible("Restored 0 days, and left the 6 that you already had.")
  expect payments(phone) == payments(office)

  laptop = restore_in_empty_browser("laptop", unpaid)
  expect weeks(laptop) == ["Sep 21, 2026 $2,227.50 due"]
  choose_backup(laptop, paid)
  expect listed(laptop) == ["Payment for the week of September 21, 2026 Mar 1, 2027 $2,227.50"]
  expect ticked(laptop) == listed(laptop)
  laptop.click("Restore")
  expect weeks(laptop) == ["Sep 21, 2026 Nothing due"]

  cancel_payment(laptop, "$2,227.50")
  choose_backup(laptop, paid)
  expect payments(laptop) == ["$2,227.50 to 2 pickers on March 1, 2027 Cancelled"]
  expect weeks(laptop) == ["Sep 21, 2026 $2,227.50 due"]

  choose_backup(office, back_up(laptop))
  expect payments(office) == ["$2,227.50 to 2 pickers on March 1, 2027"]
}

test "a limit that would change a week is listed, and a ticked payment brings it" {
  set_time_limit(120s)
  office = open_payday(usual_days())
  phone = restore_in_empty_browser("phone", back_up(office))
  fill(office, "Overtime limit", "48")
  pay_in_full(office)
  choose_backup(phone, back_up(office))
  expect ticked(phone)[1]
    == "Overtime limit for the week of September 21, 2026 40 hours → 48 hours It comes with that week's payment."

  (clicks, due): (List<Text>, Text) = each(
    (["Payment for"], "$2,065.50"),
    (["Payment for", "Overtime limit"], "$2,227.50"),
    (["Payment for", "Overtime limit", "Payment for"], "Nothing"),
  )
  for item in clicks { toggle(phone, item) }
  phone.click("Restore")
  expect weeks(phone) == ["Sep 21, 2026 {due} due"]
}

test "a week that was paid on two devices keeps the limit that's here, and the list warns" {
  office = open_payday(usual_days())
  phone = restore_in_empty_browser("phone", back_up(office))
  fill(office, "Overtime limit", "48")
  pay_in_full(office)
  pay_in_full(phone)
  choose_backup(phone, back_up(office))
  expect listed(phone) == [
    "Payment for the week of September 21, 2026 Mar 1, 2027 $2,065.50 That week has another payment here, and both would count.",
  ]
  phone.click("Restore")
  expect phone.value("Overtime limit") == "40"
  expect weeks(phone) == ["Sep 21, 2026 Nothing due $2,065.50 overpaid"]
}

test "a restore mends a payment that can't be read" {
  tab = open_payday(usual_days())
  pay_in_full(tab)
  contents = back_up(tab)
  id = (backup.parse(contents.utf8_lossy()) else panic("the page wrote it")).payments[0].id
  tab.store_file("payments/2026-09-21 {id}", "nonsense".bytes)
  wait(1s)
  open_backups(tab)
  expect tab.has_text(css("dialog .alert"), "A backup leaves out the payments")
  tab.click("Close")
  choose_backup(tab, contents)
  tab.click("Restore")
  expect weeks(tab) == ["Sep 21, 2026 Nothing due"] and tab.count(css(".alert.danger")) == 0
}

test "a cancelled payment is listed as one, and still brings its week's limit" {
  set_time_limit(120s)
  office = open_payday(usual_days())
  phone = restore_in_empty_browser("phone", back_up(office))
  fill(office, "Overtime limit", "48")
  pay_in_full(office)
  cancel_payment(office, "$2,065.50")
  choose_backup(phone, back_up(office))
  expect listed(phone) == [
    "Payment for the week of September 21, 2026 Mar 1, 2027 $2,065.50 It was cancelled, and won't count.",
    "Overtime limit for the week of September 21, 2026 40 hours → 48 hours It comes with that week's payment.",
  ]
  expect ticked(phone) == listed(phone)
  phone.click("Restore")
  expect phone.is_visible(
    "Restored 0 days, and left the 6 that you already had. Added 1 payment. Set the overtime limit for 1 week."
  )
  expect weeks(phone) == ["Sep 21, 2026 $2,065.50 due"]
}
