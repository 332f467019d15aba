// A rename or a change of date moves work to another picker or week, where it would be due again.
import time { Date }
import ./amounts { Money }
import ./day { Day }
import ./ledger { Ledger }
import ./paying { cents_owed }
import ./spellings { name_key }
import ./weekly { Account }

// `accounts` are as the change would leave them.
pub data PaidTwice { week: Date, accounts: List<Account> }

// Fails if putting `now` in the place of `was` would make anyone overpaid, or more so.
pub fn check_move(was: Day, now: Day, days: [Day], ledger: Ledger) {
  claim fails
    == (overpays(was.date.monday(), days, replaced(days, was, now), ledger)
      or overpays(now.date.monday(), days, replaced(days, was, now), ledger))

  after = replaced(days, was, now)
  check_week(was.date.monday(), days, after, ledger)
  if now.date.monday() != was.date.monday() { check_week(now.date.monday(), days, after, ledger) }
}

fn replaced(days: [Day], was: Day, now: Day) -> List<Day> {
  claim result.has(now) and result.size == 1 + days.count(day => day.date != was.date)
  claim every day in days { day.date == was.date or result.has(day) }

  days.filter(day => day.date != was.date) + [now]
}

fn check_week(week: Date, before: [Day], after: [Day], ledger: Ledger) {
  claim fails == overpays(week, before, after, ledger)

  if ledger.payouts_for(week).is_empty() { return }
  already = overpaid_by_name(week, before, ledger)
  accounts = weekly.accounts(week, after, ledger)
    .filter(it => it.figures.overpaid > (already.get(name_key(it.picker)) else 0))
  if accounts.is_empty() { return }
  spec who = name_key(accounts[0].picker)
  prove cents_owed(week, after, ledger, who) < min(cents_owed(week, before, ledger, who), 0)
  fail PaidTwice { week, accounts }
}

fn overpaid_by_name(week: Date, days: [Day], ledger: Ledger) -> Map<Text, Money> {
  claim every who: Text {
    (result.get(who) else 0).units == max(-cents_owed(week, days, ledger, who), 0)
  }

  Map.of(weekly.accounts(week, days, ledger), it => (name_key(it.picker), it.figures.overpaid))
}

// Whether two days differ in nothing but their pickers' names.
pub fn is_rename(was: Day, now: Day) -> Bool { without_names(was) == without_names(now) }

fn without_names(take day: Day) -> Day {
  for edit crew in day.tally.crews {
    for edit member in crew.members { member.name = "" }
  }

  day
}

spec fn overpays(week: Date, before: [Day], after: [Day], ledger: Ledger) -> Bool {
  any who: Text {
    cents_owed(week, after, ledger, who) < min(cents_owed(week, before, ledger, who), 0)
  }
}
