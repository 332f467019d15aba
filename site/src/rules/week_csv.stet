// The payroll clerk's spreadsheets for a week and for a payment. Like the days' CSV, they give time
// in minutes, and have no row of totals, so that a column can be added up.
import time { Date }
import ./ledger { Payment, Payout }
import ./spreadsheet { csv_text }
import ./weekly { Account }

const week_headings: List<Text> = [
  "Week of", "Picker", "Paid minutes", "Days' pay", "Overtime minutes", "Overtime pay", "Earned",
  "Paid", "Due", "Overpaid",
]

const payment_headings: List<Text> = ["Week of", "Paid on", "Picker", "Amount", "Status"]

pub fn for_week(week: Date, accounts: [Account]) -> Text {
  csv_text([week_headings] + accounts.map(account => account_cells(week, account)))
}

fn account_cells(week: Date, account: Account) -> List<Text> {
  figures = account.figures
  [
    "{week}",
    account.picker,
    "{figures.paid_minutes}",
    "{figures.days_pay}",
    "{figures.overtime_minutes}",
    "{figures.overtime_pay}",
    "{figures.earned}",
    "{figures.paid}",
    "{figures.due}",
    "{figures.overpaid}",
  ]
}

pub fn for_payment(payment: Payment) -> Text {
  csv_text([payment_headings] + payment.payouts.map(payout => payout_cells(payment, payout)))
}

fn payout_cells(payment: Payment, payout: Payout) -> List<Text> {
  status = if payment.is_cancelled { "Cancelled" } else { "Paid" }
  ["{payment.week}", "{payment.paid_on}", payout.picker, "{payout.amount}", status]
}
