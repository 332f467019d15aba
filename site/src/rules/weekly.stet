// What each picker has earned in a week, set against what they've been paid for it.
import fields
import time { Date }
import ./amounts { Money }
import ./day { Day, DaySlip, day_slips }
import ./ledger { Ledger, Payout, cents_for, cents_paid }
import ./overtime { Limit }
import ./spellings { name_key }

pub data Figures {
  paid_minutes: Int,
  days_pay: Money,
  overtime_minutes: Int,
  overtime_pay: Money,
  earned: Money,
  paid: Money,
  due: Money,
  overpaid: Money,
}

// One picker's week.
pub data Account { key picker: Text, figures: Figures }
pub Account is fields.Fields

pub fn days_in(week: Date, days: [Day]) -> List<Day> {
  claim is_permutation(result, days.filter(day => day.date.monday() == week))

  days.filter(day => day.date.monday() == week).sorted_by(day => day.date)
}

pub fn slips_in(week: Date, days: [Day]) -> List<DaySlip> {
  // No pay from the week's days is left out, and none comes from another week's.
  claim result.sum(it => it.slip.pay.total.units)
    == days
      .filter(day => day.date.monday() == week)
      .sum(day => day.slips().sum(slip => slip.pay.total.units))

  day_slips(days_in(week, days))
}

// A name is spelled as on the picker's last day, or else as it was paid.
pub fn accounts(week: Date, days: [Day], ledger: Ledger) -> List<Account> {
  // Everyone who worked or was paid in the week has one account.
  claim result.all_distinct(account => name_key(account.picker))
  claim every worked in slips_in(week, days) { has_account(result, worked.slip.picker) }
  claim every payout in ledger.payouts_for(week) { has_account(result, payout.picker) }
  claim every who: Text {
    result.any(account => name_key(account.picker) == who)
      or (cents_earned(week, days, ledger.limit(week), who) == 0
        and cents_paid(week, ledger, who) == 0)
  }

  // It goes by their own slips and payments for this week, and by nothing else.
  claim every account in result {
    is_own(account, slips_in(week, days), ledger.payouts_for(week), ledger.limit(week))
  }

  claim every account in result {
    is_balance(
      account.figures,
      cents_earned(week, days, ledger.limit(week), name_key(account.picker)),
      cents_paid(week, ledger, name_key(account.picker)),
    )
  }

  by_picker(slips_in(week, days), ledger.payouts_for(week), ledger.limit(week))
}

fn by_picker(slips: [DaySlip], payouts: [Payout], limit: Limit) -> List<Account> {
  claim result.all_distinct(account => name_key(account.picker))
  claim every it in slips { has_account(result, it.slip.picker) }
  claim every it in payouts { has_account(result, it.picker) }
  claim every account in result { is_own(account, slips, payouts, limit) }
  claim every who: Text {
    result.any(account => name_key(account.picker) == who)
      or (slips.filter(it => name_key(it.slip.picker) == who).size == 0
        and cents_for(payouts, who) == 0)
  }

  worked = slips.group_by(it => name_key(it.slip.picker))
  paid = payouts.group_by(it => name_key(it.picker))
  names = last_spellings(payouts.map(it => it.picker) + slips.map(it => it.slip.picker))
  var found = List<Account>()
  for picker in names {
    invariant every account in found { is_own(account, slips, payouts, limit) }

    who = name_key(picker)
    own_slips: List<DaySlip> = worked.get(who) else []
    own_payouts: List<Payout> = paid.get(who) else []
    prove identical(own_slips, slips.filter(it => name_key(it.slip.picker) == who))
    prove identical(own_payouts, payouts.filter(it => name_key(it.picker) == who))
    prove own_payouts.sum(it => it.amount.units) == cents_for(payouts, who)
    found.push(Account { picker, figures: figures_for(own_slips, own_payouts, limit) })
  }

  found
}

fn last_spellings(names: [Text]) -> List<Text> {
  claim result.all_distinct(name => name_key(name))
  claim every name in names { result.any(kept => name_key(kept) == name_key(name)) }

  Map.of(names, name => (name_key(name), copy name)).values()
}

// This is given nothing about any other picker or week, so an overpayment can't come out of them.
fn figures_for(slips: [DaySlip], payouts: [Payout], limit: Limit) -> Figures {
  claim adds_up(result, slips, limit)
  claim is_balance(result, with_overtime(slips, limit), payouts.sum(it => it.amount.units))

  // Overtime never replaces a top-up, or any other part of a day's pay.
  claim result.earned.units >= slips.sum(it => it.slip.pay.total.units)

  paid_minutes = slips.sum(it => it.slip.pay.paid_minutes())
  days_pay = slips.sum(it => it.slip.pay.total)
  overtime_pay = overtime.extra_pay(limit, paid_minutes, days_pay)
  earned = days_pay + overtime_pay
  paid = payouts.sum(it => Money(it.amount))
  Figures {
    paid_minutes,
    days_pay,
    overtime_minutes: overtime.minutes_over(limit, paid_minutes),
    overtime_pay,
    earned,
    paid,
    due: max(earned - paid, 0),
    overpaid: max(paid - earned, 0),
  }
}

pub fn totals(of: [Account]) -> Figures {
  // What one picker is overpaid is never set against what another is due.
  claim result.due.units == of.sum(it => it.figures.due.units)
  claim result.overpaid.units == of.sum(it => it.figures.overpaid.units)

  Figures {
    paid_minutes: of.sum(it => it.figures.paid_minutes),
    days_pay: of.sum(it => it.figures.days_pay),
    overtime_minutes: of.sum(it => it.figures.overtime_minutes),
    overtime_pay: of.sum(it => it.figures.overtime_pay),
    earned: of.sum(it => it.figures.earned),
    paid: of.sum(it => it.figures.paid),
    due: of.sum(it => it.figures.due),
    overpaid: of.sum(it => it.figures.overpaid),
  }
}

spec fn has_account(all: [Account], name: Str) -> Bool {
  all.any(account => name_key(account.picker) == name_key(name))
}

spec fn is_own(account: Account, slips: [DaySlip], payouts: [Payout], limit: Limit) -> Bool {
  who = name_key(account.picker)
  own = slips.filter(it => name_key(it.slip.picker) == who)
  adds_up(account.figures, own, limit)
    and is_balance(account.figures, with_overtime(own, limit), cents_for(payouts, who))
}

spec fn adds_up(figures: Figures, slips: [DaySlip], limit: Limit) -> Bool {
  figures.paid_minutes == slips.sum(
    it => it.slip.pay.work_minutes + it.slip.pay.break_minutes + it.slip.pay.standby_minutes
  )
    and figures.days_pay.units == slips.sum(it => it.slip.pay.total.units)
    and figures.overtime_minutes == overtime.minutes_over(limit, figures.paid_minutes)
    and figures.earned.units == figures.days_pay.units + figures.overtime_pay.units
}

spec fn is_balance(figures: Figures, earned: Int, paid: Int) -> Bool {
  figures.earned.units == earned
    and figures.paid.units == paid
    and figures.due.units == (if earned > paid { earned - paid } else { 0 })
    and figures.overpaid.units == (if paid > earned { paid - earned } else { 0 })
}

// `who` is the key of a picker's name.
pub spec fn cents_earned(week: Date, days: [Day], limit: Limit, who: Str) -> Int {
  with_overtime(slips_in(week, days).filter(it => name_key(it.slip.picker) == who), limit)
}

spec fn with_overtime(slips: [DaySlip], limit: Limit) -> Int {
  claim result >= 0

  cents = slips.sum(it => it.slip.pay.total.units)
  minutes = slips.sum(
    it => it.slip.pay.work_minutes + it.slip.pay.break_minutes + it.slip.pay.standby_minutes
  )
  if limit is :hours(hours) and minutes > hours * 60 {
    cents + (cents * (minutes - hours * 60) + 2 * minutes - 1) / (2 * minutes)
  } else {
    cents
  }
}
