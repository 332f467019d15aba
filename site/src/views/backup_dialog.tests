import json
import test_tabs { BrowserTab, css, open_tab, wait }
import uuid
import ../helpers {
  answer_delete, change_date, day_pay, fill, go_to, open_day, open_own_day, respell, sample_totals,
  start_day, store_days, ticked, totals,
}
import ../payday_steps {
  cancel_payment, open_payday, open_payment, pay_in_full, payments, week_rows, weeks,
}
import ../rules/amounts { Bins }
import ../rules/day { Day }
import ../rules/example_days {
  day_of, respelled_week, september, usual_day, usual_days, with_standby,
}
import ../rules/ledger { Ledger, Payment, Payout }

with test_tabs

fn open_backups(tab: BrowserTab) {
  tab.click("More")
  tab.click("Back up or restore")
}

fn choose_backup(tab: BrowserTab, contents: [u8]) {
  open_backups(tab)
  tab.add_file("backup.json", "application/json", contents)
  tab.type(css("input[type=file]"), "backup.json")
  wait(1s)
}

fn back_up(tab: BrowserTab) -> List<u8> {
  open_backups(tab)
  tab.click("Download a backup")
  tab.click("Close")
  files = tab.downloads()
  copy files[files.size - 1].body
}

fn season_total(tab: BrowserTab) -> Text {
  go_to(tab, "Season")
  tab.texts(css(".period .lead b")).join(" ")
}

// The rows of the list of what to restore.
fn listed(tab: BrowserTab) -> List<Text> { tab.texts(css("dialog li")) }

fn toggle(tab: BrowserTab, date: Str) { tab.click(css("dialog li label", showing: date)) }

test "a backup takes the days to another device, and never replaces a day" {
  office = open_own_day()
  start_day(office, "2026-09-25")
  fill(office, "Noor, bins in Gala", "3")
  open_backups(office)
  office.click("Download a backup")
  contents = copy office.downloads()[0].body

  phone = open_tab("/", browser: "phone")
  choose_backup(phone, contents)
  expect phone.is_visible("Restored 2 days.") and phone.value("Noor, bins in Gala") == "3"

  fill(phone, "Noor, bins in Gala", "4")
  choose_backup(phone, contents)
  expect phone.is_visible("Restored 0 days, and left the 2 that you already had.")
  expect phone.value("Noor, bins in Gala") == "4"
}

fn standby(tab: BrowserTab) -> (Text, Text) { (tab.value("Standby"), tab.value("Standby rate")) }

test "a new day keeps the standby rate and not the time, and a backup has both days as they were" {
  office = open_own_day()
  fill(office, "Standby", "1")
  fill(office, "Standby rate", "20")
  start_day(office, "2026-09-25")
  expect standby(office) == ("", "20.00")

  phone = open_tab("/", browser: "phone")
  choose_backup(phone, back_up(office))
  expect standby(phone) == ("", "20.00")
  open_day(phone, "September 24")
  expect standby(phone) == ("1:00", "20.00") and totals(phone).ends_with(" $207.50")
}

// The last version without standby wrote this.
const day_before_standby = `{"date":"2026-09-24","tally":{"terms":{"floor":18.00,"break_minutes":10,"break_every_hours":4},"sparse_bonus":5.00,"blocks":[{"id":1,"name":"Gala","rate":30.00,"is_sparse":false}],"crews":[{"id":0,"members":[{"name":"Kai","minutes":[[1,480]]}],"bins":[[1,6]]}]},"receipts":[]}`

test "a day that was saved or backed up before there was standby has none, and pays what it did" {
  tab = open_tab("/")
  if each(true, false) {
    tab.store_file("days/2026-09-24", day_before_standby.bytes)
    tab.reload()
  } else {
    choose_backup(tab, concat([
      `{"apple_picking_days":[`,
      day_before_standby,
      `],"payments":[],"limits":[]}`,
    ]))
  }

  expect standby(tab) == ("", "15.00") and totals(tab) == "6 8:00 6 8:00 $0.00 $187.50"
}

test "the wrong file restores nothing" {
  tab = open_tab("/")
  choose_backup(tab, "Date,Picker".bytes)
  expect tab.has_text(css(".toast"), "Nothing was restored.") and totals(tab) == sample_totals
}

test "the dialog says so if its backup would be refused" {
  tab = open_own_day()
  respell(tab, "Noor", "kai")
  open_backups(tab)
  expect tab.texts(css("dialog .alert"))
    == ["A backup can't be restored until the names on Sep 24 are put right."]
}

test "the dialog says so if its backup would leave out a day" {
  tab = open_own_day()
  tab.store_file("days/2026-09-25", "nonsense".bytes)
  tab.reload()
  open_backups(tab)
  expect tab.count(css("dialog .alert"), showing: "A backup leaves out 2026-09-25") == 1
}

test "a backup restores every saved day, or else the dialog has warned that it won't" {
  set_time_limit(120s)
  office = open_own_day()
  start_day(office, "2026-09-25")
  respell(office, "Noor", each("Nur", "kai", " Noor", "No  or", "", "Kai\u{200b}", "\""))
  open_backups(office)
  was_warned = office.count(css("dialog .alert")) > 0
  office.click("Download a backup")

  phone = open_tab("/", browser: "phone")
  choose_backup(phone, office.downloads()[0].body)
  has_all = ["days/2026-09-24", "days/2026-09-25"].all(
    key => phone.stored_file(key)?.text() == office.stored_file(key)?.text()
  )
  expect was_warned == not has_all
}

test "a day whose date was changed is restored only if it's ticked" {
  tab = open_own_day()
  contents = back_up(tab)
  change_date(tab, "2026-09-23")
  choose_backup(tab, contents)
  expect listed(tab) == [
    "September 24, 2026 6 bins $187.50 Everyone has the same bins and hours on September 23, 2026.",
  ]
  expect ticked(tab).is_empty()
  tab.click("Restore")
  expect tab.is_visible("Restored 0 days.") and season_total(tab) == "$187.50"

  choose_backup(tab, contents)
  toggle(tab, "September 24")
  tab.click("Restore")
  expect season_total(tab) == "$375.00"
}

test "deleted days come back only once they're confirmed, or if there are no others" {
  tab = open_own_day()
  for (date, cells) in [("2026-09-25", "4\t8"), ("2026-09-26", "5\t8")] {
    start_day(tab, date)
    tab.paste("Kai, bins in Gala", cells)
  }

  contents = back_up(tab)
  for _ in 0..2 { answer_delete(tab, "Delete") }
  choose_backup(tab, contents)
  expect listed(tab) == ["September 25, 2026 4 bins $150.00", "September 26, 2026 5 bins $156.25"]
  expect ticked(tab) == listed(tab)
  tab.click("Cancel")
  expect season_total(tab) == "$187.50"

  choose_backup(tab, contents)
  toggle(tab, "September 25")
  tab.click("Restore")
  expect tab.is_visible("Restored 1 day, and left the 1 that you already had.")
  expect season_total(tab) == "$343.75"

  phone = open_tab("/", browser: "phone")
  choose_backup(phone, contents)
  expect phone.count(css("dialog")) == 0 and season_total(phone) == "$493.75"
}

test "the list says that a day would replace one that can't be read, even if none can" {
  office = open_own_day()
  start_day(office, "2026-09-25")
  contents = back_up(office)
  tab = if each(true, false) { office } else { open_tab("/", browser: "phone") }
  tab.store_file("days/2026-09-25", "nonsense".bytes)
  tab.reload()
  choose_backup(tab, contents)
  expect ticked(tab).last()
    == "September 25, 2026 0 bins $0.00 It would replace the saved day that can't be read."
  expect tab.count(css("dialog li"), showing: "would replace") == 1
  is_wanted = each(true, false)
  if not is_wanted { toggle(tab, "September 25") }
  tab.click("Restore")
  wait(1s)
  expect (tab.stored_file("days/2026-09-25")?.text() == "nonsense") == not is_wanted
}

// What may have become of a day since it was backed up.
type Fate = kept | changed | deleted | moved | damaged
type Answer = cancel | confirm | confirm_the_opposite

fn stored(tab: BrowserTab, number: Int) -> Text? {
  tab.stored_file("days/2026-09-{number}")?.text()
}

fn picked(number: Int, bins: Bins) -> Day { day_of(number, [("Kai", bins, 0)]) }

// Kai picked as many bins as each date says, so that no two days are alike.
fn three_days() -> Text {
  backup.write([picked(24, 24), picked(25, 25), picked(26, 26)], Ledger {})
}

test "a restore adds just the days that were ticked, and changes no day that can be read" {
  set_time_limit(120s)
  fates = [(24, Fate.all[each(0..Fate.all.size)]), (25, each(Fate.deleted, Fate.moved))]
  tab = open_tab("/")
  store_days(tab, [picked(26, 1)])
  for (number, fate) in fates {
    match fate {
      :kept => store_days(tab, [picked(number, number)])
      :changed => store_days(tab, [picked(number, 2)])
      :deleted => {}
      :moved => store_days(tab, [picked(number - 10, number)])
      :damaged => tab.store_file("days/2026-09-{number}", "nonsense".bytes)
    }
  }

  tab.reload()
  var expected = Map.of([14, 15, 24, 25, 26], number => (number, stored(tab, number)))
  answer = Answer.all[each(0..Answer.all.size)]
  choose_backup(tab, three_days())
  for number, was in expected { expect stored(tab, number) == was }
  for (number, fate) in fates {
    if fate is :kept | :changed { continue }
    if answer == :confirm_the_opposite { toggle(tab, "September {number}") }
    if answer == (if fate == :moved { Answer.confirm_the_opposite } else { :confirm }) {
      expected[number] = json.encode(picked(number, number))
    }
  }

  tab.click(if answer == :cancel { "Cancel" } else { "Restore" })
  wait(1s)
  for number, text in expected { expect stored(tab, number) == text }
}

test "what another tab does while the list is open is left as it is" {
  tab = open_tab("/")

  // The tab stays on the first day that it sees, and would close the list if that were deleted.
  store_days(tab, [picked(27, 1), picked(25, 1)])
  tab.reload()
  other = open_tab("/")
  open_day(other, "Friday, September 25, 2026")
  choose_backup(tab, three_days())
  answer_delete(other, "Delete")
  start_day(other, "2026-09-24")
  wait(1s)
  started = stored(other, 24)
  tab.click("Restore")
  wait(1s)
  expect stored(tab, 24) == started and stored(tab, 25) is none
  expect stored(tab, 26) == json.encode(picked(26, 26))
}

fn restore_in_empty_browser(name: Str, contents: [u8]) -> BrowserTab {
  tab = open_tab("/", browser: name)
  choose_backup(tab, contents)
  go_to(tab, "Payday")
  tab
}

test "a backup carries a payment, which is never added twice or brought back once cancelled" {
  set_time_limit(120s)
  office = open_payday(usual_days())
  unpaid = back_up(office)
  pay_in_full(office)
  paid = back_up(office)

  phone = restore_in_empty_browser("phone", paid)
  expect weeks(phone) == ["Sep 21, 2026 Nothing due"]
  choose_backup(phone, paid)
  expect phone.is_visible("Restored 0 days, and left the 6 that you already had.")
  expect payments(phone) == payments(office)

  laptop = restore_in_empty_browser("laptop", unpaid)
  expect weeks(laptop) == ["Sep 21, 2026 $2,227.50 due"]
  choose_backup(laptop, paid)
  expect listed(laptop) == ["Payment for the week of September 21, 2026 Mar 1, 2027 $2,227.50"]
  expect ticked(laptop) == listed(laptop)
  laptop.click("Restore")
  expect weeks(laptop) == ["Sep 21, 2026 Nothing due"]

  cancel_payment(laptop, "$2,227.50")
  choose_backup(laptop, paid)
  expect payments(laptop) == ["$2,227.50 to 2 pickers on March 1, 2027 Cancelled"]
  expect weeks(laptop) == ["Sep 21, 2026 $2,227.50 due"]

  choose_backup(office, back_up(laptop))
  expect payments(office) == ["$2,227.50 to 2 pickers on March 1, 2027"]
}

// A day of the usual week, as the page wrote it before it had payments.
const old_day = `{"date":"2026-09-24","tally":{"terms":{"floor":18.00,"break_minutes":10,"break_every_hours":4},"sparse_bonus":5.00,"blocks":[{"id":1,"name":"Gala","rate":30.00,"is_sparse":false}],"crews":[{"id":1,"members":[{"name":"Kai","minutes":[[1,480]]}],"bins":[[1,6]]},{"id":2,"members":[{"name":"Noor","minutes":[[1,480]]}],"bins":[[1,4]]}]},"receipts":[]}`

test "a backup from before there were payments still opens" {
  days = List.filled_by(6, i => old_day.replace("09-24", "09-{21 + i}")).join(",")
  tab = restore_in_empty_browser("phone", "\{\"apple_picking_days\":[{days}]}")
  expect weeks(tab) == ["Sep 21, 2026 $2,227.50 due"]
}

test "a limit that would change a week is listed, and a ticked payment brings it" {
  set_time_limit(120s)
  office = open_payday(usual_days())
  phone = restore_in_empty_browser("phone", back_up(office))
  fill(office, "Overtime limit", "48")
  pay_in_full(office)
  choose_backup(phone, back_up(office))
  expect ticked(phone)[1]
    == "Overtime limit for the week of September 21, 2026 40 hours → 48 hours It comes with that week's payment."

  (clicks, due): (List<Text>, Text) = each(
    (["Payment for"], "$2,065.50"),
    (["Payment for", "Overtime limit"], "$2,227.50"),
    (["Payment for", "Overtime limit", "Payment for"], "Nothing"),
  )
  for item in clicks { toggle(phone, item) }
  phone.click("Restore")
  expect weeks(phone) == ["Sep 21, 2026 {due} due"]
}

test "a week that was paid on two devices keeps the limit that's here, and the list warns" {
  office = open_payday(usual_days())
  phone = restore_in_empty_browser("phone", back_up(office))
  fill(office, "Overtime limit", "48")
  pay_in_full(office)
  pay_in_full(phone)
  choose_backup(phone, back_up(office))
  expect listed(phone) == [
    "Payment for the week of September 21, 2026 Mar 1, 2027 $2,065.50 That week has another payment here, and both would count.",
  ]
  phone.click("Restore")
  expect phone.value("Overtime limit") == "40"
  expect weeks(phone) == ["Sep 21, 2026 Nothing due $2,065.50 overpaid"]
}

test "payments are backed up without the sample once every day has been deleted" {
  office = open_payday([usual_day(21)])
  pay_in_full(office)
  answer_delete(office, "Delete")
  phone = restore_in_empty_browser("phone", back_up(office))
  expect weeks(phone) == ["Sep 21, 2026 Nothing due $337.50 overpaid"]
}

test "a restore mends a payment that can't be read" {
  tab = open_payday(usual_days())
  pay_in_full(tab)
  contents = back_up(tab)
  id = (backup.parse(contents.utf8_lossy()) else panic("the page wrote it")).payments[0].id
  tab.store_file("payments/2026-09-21 {id}", "nonsense".bytes)
  wait(1s)
  open_backups(tab)
  expect tab.has_text(css("dialog .alert"), "A backup leaves out the payments")
  tab.click("Close")
  choose_backup(tab, contents)
  tab.click("Restore")
  expect weeks(tab) == ["Sep 21, 2026 Nothing due"] and tab.count(css(".alert.danger")) == 0
}

test "an old day with two kinds of apostrophe pays standby once, whether it's saved or restored" {
  day = with_standby(day_of(24, [("'Ana", 3, 240), ("‘Ana", 3, 240)]), 60, 15)
  tab = open_tab("/")
  if each(true, false) {
    store_days(tab, [day])
    tab.reload()
  } else {
    choose_backup(tab, backup.write([day], Ledger {}).bytes)
  }

  expect totals(tab) == "6 8:00 6 8:00 $0.00 $202.50"
  expect tab.has_text(css(".doubts"), "“'Ana” and “‘Ana” look like one picker")
}

// A version that took these for two people recorded this.
const payment_to_two_spellings = `{"id":"01a0e6f0-5a00-7000-8000-000000000001","week":"2026-09-21","paid_on":"2026-09-28","payouts":[{"picker":"'Ana Fifita","amount":562.50},{"picker":"‘Ana Fifita","amount":562.50}],"is_cancelled":false}`

test "an old payment to two spellings of a name is kept and counted, here and in any backup" {
  days = respelled_week("'Ana Fifita", "‘Ana Fifita")
  office = open_payday(days)
  office.store_file(
    "payments/2026-09-21 01a0e6f0-5a00-7000-8000-000000000001",
    payment_to_two_spellings.bytes,
  )
  wait(1s)
  old_backup = concat([
    `{"apple_picking_days":`,
    json.encode(days),
    `,"payments":[`,
    payment_to_two_spellings,
    "]\}",
  ])
  phone = open_tab("/", browser: "phone")
  choose_backup(phone, if each(true, false) { old_backup } else { back_up(office) })
  go_to(phone, "Payday")
  for tab in [office, phone] {
    expect payments(tab) == ["$1,125.00 to 2 pickers on September 28, 2026"]
    open_payment(tab, "$1,125.00")
    expect tab.texts(css(".payments li")) == ["'Ana Fifita $562.50", "‘Ana Fifita $562.50"]
    expect week_rows(tab)[..week_rows(tab).size - 1]
      == ["‘Ana Fifita 50:00 $1,125.00 10:00 $112.50 $1,237.50 $1,125.00 $112.50 –"]
    pay_in_full(tab)
    expect week_rows(tab)[1] == "Total 50:00 $1,125.00 10:00 $112.50 $1,237.50 $1,237.50 – –"
  }
}

// Each of these has 3 bins in 4 hours, and there's an hour's standby. If it's paid, each got
// $108.75.
fn backup_with_spellings(first: Str, second: Str, is_paid: Bool) -> List<u8> {
  day = with_standby(day_of(24, [(first, 3, 240), (second, 3, 240)]), 60, 15)
  payment = Payment {
    id: uuid.nil,
    week: september(21),
    paid_on: september(28),
    payouts: [Payout { picker: first, amount: 108.75 }, Payout { picker: second, amount: 108.75 }],
    is_cancelled: false,
  }

  var ledger = Ledger {}
  if is_paid { ledger.payments[payment.id] = payment }
  backup.write([day], ledger).into_bytes()
}

test "a straight and a curly apostrophe restore on one day, but not in one payment" {
  tab = open_tab("/")
  choose_backup(tab, backup_with_spellings("Tu'i", "Tu\u{2019}i", false))
  expect day_pay(tab) == "$202.50"
  expect tab.has_text(css(".doubts"), "“Tu'i” and “Tu\u{2019}i” look like one picker")

  phone = open_tab("/", browser: "phone")
  choose_backup(phone, backup_with_spellings("Tu'i", "Tu\u{2019}i", true))
  expect phone.has_text(css(".toast"), "Nothing was restored.")
  expect phone.is_visible("This is a sample day.") and totals(phone) == sample_totals
}

test "standby that was paid on two spellings restores, and shows as overpaid" {
  tab = open_tab("/")
  choose_backup(tab, backup_with_spellings("Tu'i", "Tu\u{2018}i", true))
  expect tab.is_visible("Restored 1 day. Added 1 payment.")
  expect tab.texts(css("tbody .pay")) == ["$108.75", "$93.75"]
  go_to(tab, "Payday")
  expect week_rows(tab) == [
    "Tu\u{2018}i 9:20 $202.50 0:00 $0.00 $202.50 $217.50 – $15.00",
    "Total 9:20 $202.50 0:00 $0.00 $202.50 $217.50 – $15.00",
  ]
}

test "a cancelled payment is listed as one, and still brings its week's limit" {
  set_time_limit(120s)
  office = open_payday(usual_days())
  phone = restore_in_empty_browser("phone", back_up(office))
  fill(office, "Overtime limit", "48")
  pay_in_full(office)
  cancel_payment(office, "$2,065.50")
  choose_backup(phone, back_up(office))
  expect listed(phone) == [
    "Payment for the week of September 21, 2026 Mar 1, 2027 $2,065.50 It was cancelled, and won't count.",
    "Overtime limit for the week of September 21, 2026 40 hours → 48 hours It comes with that week's payment.",
  ]
  expect ticked(phone) == listed(phone)
  phone.click("Restore")
  expect phone.is_visible(
    "Restored 0 days, and left the 6 that you already had. Added 1 payment. Set the overtime limit for 1 week."
  )
  expect weeks(phone) == ["Sep 21, 2026 $2,065.50 due"]
}
