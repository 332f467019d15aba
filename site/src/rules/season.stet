// Adds up several days. Each day is paid by itself, so a good day never pays for a poor one's
// top-up.
import csv
import fields
import time { Date }
import unicode
import ./amounts
import ./day { Day }
import ./payroll { Slip, Totals }

pub data PickerTotals { picker: Text, days: Int, totals: Totals }
pub PickerTotals is fields.Fields

// Either end may be open, and both are included.
pub fn between(days: [Day], from: Date?, to: Date?) -> List<Day> {
  days
    .filter(day => (from else day.date) <= day.date <= (to else day.date))
    .sorted_by(day => day.date)
}

pub fn by_picker(days: [Day]) -> List<PickerTotals> {
  slips = days.flat_map(day => worked(day))
  slips.group_by(slip => unicode.name_key(slip.picker)).map((_, own) => PickerTotals {
    picker: own[own.size - 1].picker,
    days: own.size,
    totals: payroll.totals(own),
  })
}

// Returns a spreadsheet for the payroll clerk, with a row for each picker on each day.
pub fn to_csv(days: [Day]) -> Text {
  var out = csv.Writer.for_people(',')
  out.write_row([
    "Date",
    "Picker",
    "Bins",
    "Minutes picking",
    "Minutes of paid breaks",
    "Hourly floor",
    "Piece pay",
    "Break pay",
    "Top-up",
    "Pay",
  ])
  for day in days {
    for slip in worked(day) {
      pay = slip.pay
      out.write_row([
        "{day.date}",
        slip.picker,
        amounts.share_text(slip.bins()),
        "{pay.work_minutes}",
        "{pay.break_minutes}",
        "{pay.floor}",
        "{pay.piece}",
        "{pay.breaks}",
        "{pay.top_up}",
        "{pay.total}",
      ])
    }
  }

  out.take_text()
}

fn worked(day: Day) -> List<Slip> { day.slips().filter(slip => slip.has_worked()) }
