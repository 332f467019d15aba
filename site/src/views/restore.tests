import json
import test_tabs { BrowserTab, css, open_tab, wait }
import uuid
import ../backup_steps { back_up, choose_backup, open_backups, restore_in_empty_browser }
import ../helpers {
  day_pay, fill, go_to, open_day, open_own_day, sample_totals, start_day, store_days, totals,
}
import ../payday_steps { open_payday, open_payment, pay_in_full, payments, week_rows, weeks }
import ../rules/example_days { day_of, respelled_week, september, with_standby }
import ../rules/ledger { Ledger, Payment, Payout }

with test_tabs

test "a backup takes the days to another device, and never replaces a day" {
  office = open_own_day()
  start_day(office, "2026-09-25")
  fill(office, "Noor, bins in Gala", "3")
  open_backups(office)
  office.click("Download a backup")
  contents = copy office.downloads()[0].body

  phone = open_tab("/", browser: "phone")
  choose_backup(phone, contents)
  expect phone.is_visible("Restored 2 days.") and phone.value("Noor, bins in Gala") == "3"

  fill(phone, "Noor, bins in Gala", "4")
  choose_backup(phone, contents)
  expect phone.is_visible("Restored 0 days, and left the 2 that you already had.")
  expect phone.value("Noor, bins in Gala") == "4"
}

fn standby(tab: BrowserTab) -> (Text, Text) { (tab.value("Standby"), tab.value("Standby rate")) }

test "a new day keeps the standby rate and not the time, and a backup has both days as they were" {
  office = open_own_day()
  fill(office, "Standby", "1")
  fill(office, "Standby rate", "20")
  start_day(office, "2026-09-25")
  expect standby(office) == ("", "20.00")

  phone = open_tab("/", browser: "phone")
  choose_backup(phone, back_up(office))
  expect standby(phone) == ("", "20.00")
  open_day(phone, "September 24")
  expect standby(phone) == ("1:00", "20.00") and totals(phone).ends_with(" $207.50")
}

// The last version without standby wrote this.
const day_before_standby = `{"date":"2026-09-24","tally":{"terms":{"floor":18.00,"break_minutes":10,"break_every_hours":4},"sparse_bonus":5.00,"blocks":[{"id":1,"name":"Gala","rate":30.00,"is_sparse":false}],"crews":[{"id":0,"members":[{"name":"Kai","minutes":[[1,480]]}],"bins":[[1,6]]}]},"receipts":[]}`

test "a day that was saved or backed up before there was standby has none, and pays what it did" {
  tab = open_tab("/")
  if each(true, false) {
    tab.store_file("days/2026-09-24", day_before_standby.bytes)
    tab.reload()
  } else {
    choose_backup(tab, concat([
      `{"apple_picking_days":[`,
      day_before_standby,
      `],"payments":[],"limits":[]}`,
    ]))
  }

  expect standby(tab) == ("", "15.00") and totals(tab) == "6 8:00 6 8:00 $0.00 $187.50"
}

test "the wrong file restores nothing" {
  tab = open_tab("/")
  choose_backup(tab, "Date,Picker".bytes)
  expect tab.has_text(css(".toast"), "Nothing was restored.") and totals(tab) == sample_totals
}

// A day of the usual week, as the page wrote it before it had payments.
const old_day = `{"date":"2026-09-24","tally":{"terms":{"floor":18.00,"break_minutes":10,"break_every_hours":4},"sparse_bonus":5.00,"blocks":[{"id":1,"name":"Gala","rate":30.00,"is_sparse":false}],"crews":[{"id":1,"members":[{"name":"Kai","minutes":[[1,480]]}],"bins":[[1,6]]},{"id":2,"members":[{"name":"Noor","minutes":[[1,480]]}],"bins":[[1,4]]}]},"receipts":[]}`

test "a backup from before there were payments still opens" {
  days = List.filled_by(6, i => old_day.replace("09-24", "09-{21 + i}")).join(",")
  tab = restore_in_empty_browser("phone", "\{\"apple_picking_days\":[{days}]}")
  expect weeks(tab) == ["Sep 21, 2026 $2,227.50 due"]
}

test "an old day with two kinds of apostrophe pays standby once, whether it's saved or restored" {
  day = with_standby(day_of(24, [("'Ana", 3, 240), ("‘Ana", 3, 240)]), 60, 15)
  tab = open_tab("/")
  if each(true, false) {
    store_days(tab, [day])
    tab.reload()
  } else {
    choose_backup(tab, backup.write([day], Ledger {}).bytes)
  }

  expect totals(tab) == "6 8:00 6 8:00 $0.00 $202.50"
  expect tab.has_text(css(".doubts"), "“'Ana” and “‘Ana” look like one picker")
}

// A version that took these for two people recorded this.
const payment_to_two_spellings = `{"id":"01a0e6f0-5a00-7000-8000-000000000001","week":"2026-09-21","paid_on":"2026-09-28","payouts":[{"picker":"'Ana Fifita","amount":562.50},{"picker":"‘Ana Fifita","amount":562.50}],"is_cancelled":false}`

test "an old payment to two spellings of a name is kept and counted, here and in any backup" {
  days = respelled_week("'Ana Fifita", "‘Ana Fifita")
  office = open_payday(days)
  office.store_file(
    "payments/2026-09-21 01a0e6f0-5a00-7000-8000-000000000001",
    payment_to_two_spellings.bytes,
  )
  wait(1s)
  old_backup = concat([
    `{"apple_picking_days":`,
    json.encode(days),
    `,"payments":[`,
    payment_to_two_spellings,
    "]\}",
  ])
  phone = open_tab("/", browser: "phone")
  choose_backup(phone, if each(true, false) { old_backup } else { back_up(office) })
  go_to(phone, "Payday")
  for tab in [office, phone] {
    expect payments(tab) == ["$1,125.00 to 2 pickers on September 28, 2026"]
    open_payment(tab, "$1,125.00")
    expect tab.texts(css(".payments li")) == ["'Ana Fifita $562.50", "‘Ana Fifita $562.50"]
    expect week_rows(tab)[..week_rows(tab).size - 1]
      == ["‘Ana Fifita 50:00 $1,125.00 10:00 $112.50 $1,237.50 $1,125.00 $112.50 –"]
    pay_in_full(tab)
    expect week_rows(tab)[1] == "Total 50:00 $1,125.00 10:00 $112.50 $1,237.50 $1,237.50 – –"
  }
}

// Each of these has 3 bins in 4 hours, and there's an hour's standby. If it's paid, each got
// $108.75.
fn backup_with_spellings(first: Str, second: Str, is_paid: Bool) -> List<u8> {
  day = with_standby(day_of(24, [(first, 3, 240), (second, 3, 240)]), 60, 15)
  payment = Payment {
    id: uuid.nil,
    week: september(21),
    paid_on: september(28),
    payouts: [Payout { picker: first, amount: 108.75 }, Payout { picker: second, amount: 108.75 }],
    is_cancelled: false,
  }

  var ledger = Ledger {}
  if is_paid { ledger.payments[payment.id] = payment }
  backup.write([day], ledger).into_bytes()
}

test "a straight and a curly apostrophe restore on one day, but not in one payment" {
  tab = open_tab("/")
  choose_backup(tab, backup_with_spellings("Tu'i", "Tu\u{2019}i", false))
  expect day_pay(tab) == "$202.50"
  expect tab.has_text(css(".doubts"), "“Tu'i” and “Tu\u{2019}i” look like one picker")

  phone = open_tab("/", browser: "phone")
  choose_backup(phone, backup_with_spellings("Tu'i", "Tu\u{2019}i", true))
  expect phone.has_text(css(".toast"), "Nothing was restored.")
  expect phone.is_visible("This is a sample day.") and totals(phone) == sample_totals
}

test "standby that was paid on two spellings restores, and shows as overpaid" {
  tab = open_tab("/")
  choose_backup(tab, backup_with_spellings("Tu'i", "Tu\u{2018}i", true))
  expect tab.is_visible("Restored 1 day. Added 1 payment.")
  expect tab.texts(css("tbody .pay")) == ["$108.75", "$93.75"]
  go_to(tab, "Payday")
  expect week_rows(tab) == [
    "Tu\u{2018}i 9:20 $202.50 0:00 $0.00 $202.50 $217.50 – $15.00",
    "Total 9:20 $202.50 0:00 $0.00 $202.50 $217.50 – $15.00",
  ]
}
