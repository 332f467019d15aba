// Adds up several days. Each day is paid by itself, so a good day never pays for a poor one's
// top-up.
import fields
import time { Date }
import ./amounts { BinShare, Money }
import ./day { Day, DaySlip, day_slips }
import ./payroll { Slip, Totals, are_totals_of }
import ./spellings { is_same_name, name_key }

part proofs/season

pub data PickerTotals { picker: Text, days: Int, totals: Totals }
pub PickerTotals is fields.Fields

pub data Period { daily: List<(Date, Totals)>, bins: BinShare, standby: Money, total: Money }

// Either end may be open, and both are included.
pub fn between(days: [Day], from: Date?, to: Date?) -> List<Day> {
  claim is_permutation(
    result,
    days.filter(
      day => not (from is some(first) and day.date < first)
        and not (to is some(last) and day.date > last)
    ),
  )
  claim every i in 1..result.size { result[i - 1].date <= result[i].date }

  days
    .filter(day => (from else day.date) <= day.date <= (to else day.date))
    .sorted_by(day => day.date)
}

pub fn by_day(days: [Day]) -> Period {
  claim result.daily.size == days.size
  claim every i, day in days {
    result.daily[i].0 == day.date and are_totals_of(result.daily[i].1, day.slips())
  }

  claim result.total.units == days.sum(day => day.slips().sum(slip => slip.pay.total.units))
  claim result.standby.units == days.sum(day => day.slips().sum(slip => slip.pay.standby.units))
  claim result.bins.units
    == days.sum(day => day.slips().sum(slip => slip.shares.sum(share => share.bins.units)))

  daily = days.map(day => (day.date, payroll.totals(day.slips())))
  Period {
    daily,
    bins: daily.sum(((_, totals)) => totals.bins),
    standby: daily.sum(((_, totals)) => totals.standby),
    total: daily.sum(((_, totals)) => totals.total),
  }
}

pub fn by_picker(days: [Day]) -> List<PickerTotals> {
  // Everyone who worked has one row, which adds up their own slips and counts their own days.
  claim result.all_distinct(row => name_key(row.picker))
  claim every paid in day_slips(days) {
    any row in result { name_key(row.picker) == name_key(paid.slip.picker) }
  }

  claim every row in result {
    is_row_for(
      row,
      day_slips(days).filter(paid => is_same_name(paid.slip.picker, row.picker)),
      days,
    )
  }

  // So the rows come to just what the days' slips do.
  claim result.sum(row => row.totals.total.units)
    == days.sum(day => day.slips().sum(slip => slip.pay.total.units))

  all = day_slips(days)
  groups = all.group_by(paid => name_key(paid.slip.picker))
  proof groups_add_up(all, groups)
  spec entries = groups.entry_list()
  var rows = List<PickerTotals>()
  for _, own in groups {
    invariant rows.size + _rest.size() == groups.size
    invariant every i, row in rows {
      name_key(row.picker) == entries[i].key and is_row_for(row, entries[i].value, days)
    }

    invariant rows.sum(row => row.totals.total.units)
      == entries[..rows.size].sum(entry => entry.value.sum(paid => paid.slip.pay.total.units))

    rows.push(row_for(own, days))
  }

  prove every paid in all {
    any entry in entries { entry.key == name_key(paid.slip.picker) }
  }

  prove every entry in entries {
    any row in rows { entry.key == name_key(row.picker) }
  }

  rows
}

spec fn is_row_for(row: PickerTotals, own: [DaySlip], days: [Day]) -> Bool {
  opaque
  own.size > 0
    and are_totals_of(row.totals, own.map(paid => paid.slip))
    and row.days == days.count(day => own.any(paid => paid.date == day.date))
}

// The name is spelled as it was last.
fn row_for(own: [DaySlip], days: [Day]) -> PickerTotals {
  require own.size > 0
  claim is_row_for(result, own, days) and result.picker == own[own.size - 1].slip.picker
  claim result.totals.total.units == own.sum(paid => paid.slip.pay.total.units)

  dates = Set.of(own.map(paid => paid.date))
  PickerTotals {
    picker: own[own.size - 1].slip.picker,
    days: days.count(day => dates.has(day.date)),
    totals: payroll.totals(own.map(paid => paid.slip)),
  }
}
