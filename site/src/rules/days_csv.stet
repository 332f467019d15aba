// The payroll clerk's spreadsheet for some days, with a row for each picker on each day.
import csv
import ./amounts { Money }
import ./day { Day, DaySlip, day_slips }
import ./spreadsheet { csv_text }

pub fn for_days(days: [Day]) -> Text {
  // The text reads back as just these cells, whatever commas or quotes a name has.
  claim csv.is_written_table(result, sheet(days), ',', true)

  csv_text(sheet(days))
}

fn sheet(days: [Day]) -> List<List<Text>> {
  claim result.size == 1 + day_slips(days).size and result.all(row => row.size == 12)
  claim result[0] == headings
  claim every i, paid in day_slips(days) { is_row_of(result[1 + i], paid) }

  // The Pay column adds up to just what the days' slips do.
  claim result[1..].sum(row => cents_in(row, 9))
    == days.sum(day => day.slips().sum(slip => slip.pay.total.units))

  all = day_slips(days)
  var rows: List<List<Text>> = [headings]
  for paid in all { rows.push(cells_for(paid)) }

  rows
}

const headings: List<Text> = [
  "Date",
  "Picker",
  "Bins",
  "Minutes picking",
  "Minutes of paid breaks",
  "Hourly floor",
  "Piece pay",
  "Break pay",
  "Top-up",
  "Pay",
  "Standby minutes",
  "Standby pay",
]

fn cells_for(paid: DaySlip) -> List<Text> {
  claim is_row_of(result, paid)

  pay = paid.slip.pay
  [
    "{paid.date}",
    paid.slip.picker,
    amounts.share_text(paid.slip.bins()),
    "{pay.work_minutes}",
    "{pay.break_minutes}",
    "{pay.floor}",
    "{pay.piece}",
    "{pay.breaks}",
    "{pay.top_up}",
    "{pay.total}",
    "{pay.standby_minutes}",
    "{pay.standby}",
  ]
}

// Whether the clerk would read this slip's date, name, minutes and amounts from the row.
spec fn is_row_of(row: [Text], paid: DaySlip) -> Bool {
  pay = paid.slip.pay
  row.size == 12
    and row[0] == "{paid.date}"
    and row[1] == paid.slip.picker
    and row[3].to_int() == pay.work_minutes
    and row[4].to_int() == pay.break_minutes
    and Money.read(row[5]) == pay.floor
    and Money.read(row[6]) == pay.piece
    and Money.read(row[7]) == pay.breaks
    and Money.read(row[8]) == pay.top_up
    and Money.read(row[9]) == pay.total
    and row[10].to_int() == pay.standby_minutes
    and Money.read(row[11]) == pay.standby
}

spec fn cents_in(row: [Text], column: Size) -> Int {
  Money.read(row.get(column) else "")?.units else 0
}
