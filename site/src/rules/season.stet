// Adds up several days. Each day is paid by itself, so a good day never pays for a poor one's
// top-up.
import csv
import fields
import time { Date }
import ./amounts { BinShare, Money }
import ./day { Day }
import ./payroll { Slip, Totals, are_totals_of }
import ./spellings { is_same_name, name_key }

pub data PickerTotals { picker: Text, days: Int, totals: Totals }
pub PickerTotals is fields.Fields

pub data Period { daily: List<(Date, Totals)>, bins: BinShare, standby: Money, total: Money }

// The slip of someone who worked, and the day that it's for.
pub data DaySlip { date: Date, slip: Slip }

// Either end may be open, and both are included.
pub fn between(days: [Day], from: Date?, to: Date?) -> List<Day> {
  claim is_permutation(
    result,
    days.filter(
      day => not (from is some(first) and day.date < first)
        and not (to is some(last) and day.date > last)
    ),
  )
  claim every i in 1..result.size { result[i - 1].date <= result[i].date }

  days
    .filter(day => (from else day.date) <= day.date <= (to else day.date))
    .sorted_by(day => day.date)
}

pub fn by_day(days: [Day]) -> Period {
  claim result.daily.size == days.size
  claim every i, day in days {
    result.daily[i].0 == day.date and are_totals_of(result.daily[i].1, day.slips())
  }

  claim result.total.units == days.sum(day => day.slips().sum(slip => slip.pay.total.units))
  claim result.standby.units == days.sum(day => day.slips().sum(slip => slip.pay.standby.units))
  claim result.bins.units
    == days.sum(day => day.slips().sum(slip => slip.shares.sum(share => share.bins.units)))

  daily = days.map(day => (day.date, payroll.totals(day.slips())))
  Period {
    daily,
    bins: daily.sum(((_, totals)) => totals.bins),
    standby: daily.sum(((_, totals)) => totals.standby),
    total: daily.sum(((_, totals)) => totals.total),
  }
}

pub fn by_picker(days: [Day]) -> List<PickerTotals> {
  // Everyone who worked has one row, which adds up their own slips and counts their own days.
  claim result.all_distinct(row => name_key(row.picker))
  claim every paid in day_slips(days) {
    any row in result { name_key(row.picker) == name_key(paid.slip.picker) }
  }

  claim every row in result {
    is_row_for(
      row,
      day_slips(days).filter(paid => is_same_name(paid.slip.picker, row.picker)),
      days,
    )
  }

  // So the rows come to just what the days' slips do.
  claim result.sum(row => row.totals.total.units)
    == days.sum(day => day.slips().sum(slip => slip.pay.total.units))

  all = day_slips(days)
  groups = all.group_by(paid => name_key(paid.slip.picker))
  proof groups_add_up(all, groups)
  spec entries = groups.entry_list()
  var rows = List<PickerTotals>()
  for _, own in groups {
    invariant rows.size + _rest.size() == groups.size
    invariant every i, row in rows {
      name_key(row.picker) == entries[i].key and is_row_for(row, entries[i].value, days)
    }

    invariant rows.sum(row => row.totals.total.units)
      == entries[..rows.size].sum(entry => entry.value.sum(paid => paid.slip.pay.total.units))

    rows.push(row_for(own, days))
  }

  prove every paid in all {
    any entry in entries { entry.key == name_key(paid.slip.picker) }
  }

  prove every entry in entries {
    any row in rows { entry.key == name_key(row.picker) }
  }

  rows
}

proof fn groups_add_up(all: [DaySlip], groups: Map<Text, List<DaySlip>>) {
  require every paid in all { groups.has(name_key(paid.slip.picker)) }
  require every who, own in groups {
    identical(own, all.filter(paid => name_key(paid.slip.picker) == who))
  }

  claim groups.entry_list().sum(entry => entry.value.sum(paid => paid.slip.pay.total.units))
    == all.sum(paid => paid.slip.pay.total.units)

  prove every paid in all { key_of(paid) == name_key(paid.slip.picker) }

  sum_by_groups(all, paid => key_of(paid), groups, paid => paid.slip.pay.total.units)
}

// A sum by groups holds for any key, and its proof gets lost if it looks at how names are matched.
spec fn key_of(paid: DaySlip) -> Text {
  opaque
  name_key(paid.slip.picker)
}

spec fn is_row_for(row: PickerTotals, own: [DaySlip], days: [Day]) -> Bool {
  opaque
  own.size > 0
    and are_totals_of(row.totals, own.map(paid => paid.slip))
    and row.days == days.count(day => own.any(paid => paid.date == day.date))
}

// The name is spelled as it was last.
fn row_for(own: [DaySlip], days: [Day]) -> PickerTotals {
  require own.size > 0
  claim is_row_for(result, own, days) and result.picker == own[own.size - 1].slip.picker
  claim result.totals.total.units == own.sum(paid => paid.slip.pay.total.units)

  dates = Set.of(own.map(paid => paid.date))
  PickerTotals {
    picker: own[own.size - 1].slip.picker,
    days: days.count(day => dates.has(day.date)),
    totals: payroll.totals(own.map(paid => paid.slip)),
  }
}

// Returns a spreadsheet for the payroll clerk, with a row for each picker on each day.
pub fn to_csv(days: [Day]) -> Text {
  // The text reads back as just these cells, whatever commas or quotes a name has.
  claim csv.is_written_table(result, sheet(days), ',', true)

  csv_text(sheet(days))
}

pub fn csv_text(rows: [List<Text>]) -> Text {
  require rows.all(row => row.size > 1)
  claim csv.is_written_table(result, rows, ',', true)

  var out = csv.Writer.for_people(',')
  for done, row in rows {
    spec before = out.pending_text()
    out.write_row(row)
    proof csv.written_table_grows(out.pending_text(), before, rows, done, out)
  }

  out.take_text()
}

fn sheet(days: [Day]) -> List<List<Text>> {
  claim result.size == 1 + day_slips(days).size and result.all(row => row.size == 12)
  claim result[0] == headings
  claim every i, paid in day_slips(days) { is_row_of(result[1 + i], paid) }

  // The Pay column adds up to just what the days' slips do.
  claim result[1..].sum(row => cents_in(row, 9))
    == days.sum(day => day.slips().sum(slip => slip.pay.total.units))

  all = day_slips(days)
  var rows: List<List<Text>> = [headings]
  for paid in all { rows.push(cells_for(paid)) }

  rows
}

const headings: List<Text> = [
  "Date",
  "Picker",
  "Bins",
  "Minutes picking",
  "Minutes of paid breaks",
  "Hourly floor",
  "Piece pay",
  "Break pay",
  "Top-up",
  "Pay",
  "Standby minutes",
  "Standby pay",
]

fn cells_for(paid: DaySlip) -> List<Text> {
  claim is_row_of(result, paid)

  pay = paid.slip.pay
  [
    "{paid.date}",
    paid.slip.picker,
    amounts.share_text(paid.slip.bins()),
    "{pay.work_minutes}",
    "{pay.break_minutes}",
    "{pay.floor}",
    "{pay.piece}",
    "{pay.breaks}",
    "{pay.top_up}",
    "{pay.total}",
    "{pay.standby_minutes}",
    "{pay.standby}",
  ]
}

// Whether the clerk would read this slip's date, name, minutes and amounts from the row.
spec fn is_row_of(row: [Text], paid: DaySlip) -> Bool {
  pay = paid.slip.pay
  row.size == 12
    and row[0] == "{paid.date}"
    and row[1] == paid.slip.picker
    and row[3].to_int() == pay.work_minutes
    and row[4].to_int() == pay.break_minutes
    and Money.read(row[5]) == pay.floor
    and Money.read(row[6]) == pay.piece
    and Money.read(row[7]) == pay.breaks
    and Money.read(row[8]) == pay.top_up
    and Money.read(row[9]) == pay.total
    and row[10].to_int() == pay.standby_minutes
    and Money.read(row[11]) == pay.standby
}

spec fn cents_in(row: [Text], column: Size) -> Int {
  Money.read(row.get(column) else "")?.units else 0
}

pub fn day_slips(days: [Day]) -> List<DaySlip> {
  claim result
    == days.flat_map(day => day.slips()
      .filter(slip => slip.has_worked())
      .map(slip => DaySlip { date: day.date, slip }))
  claim result.sum(paid => paid.slip.pay.total.units)
    == days.sum(day => day.slips().sum(slip => slip.pay.total.units))

  var found = List<DaySlip>()
  for day in days {
    found.append(day.slips()
      .filter(slip => slip.has_worked())
      .map(slip => DaySlip { date: day.date, slip }))
  }

  found
}
