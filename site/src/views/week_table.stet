// A row for everyone who worked or was paid in a week, and their totals.
import extra/data_table { Query, column }
import ../rules/amounts { hours_text }
import ../rules/weekly { Account, Figures }
import ./words { money }

pub view WeekTable(accounts: List<Account>) {
  var query = Query { page_size: 10_000 }
  live totals = weekly.totals(accounts)
  live columns = [
    column("picker", "Picker"),
    column("figures.paid_minutes", "Paid hours"),
    column("figures.days_pay", "Days' pay"),
    column("figures.overtime_minutes", "Overtime hours"),
    column("figures.overtime_pay", "Overtime pay"),
    column("figures.earned", "Earned"),
    column("figures.paid", "Paid"),
    column("figures.due", "Due"),
    column("figures.overpaid", "Overpaid"),
  ]

  live table = data_table.table(
    accounts,
    account => account.picker,
    @columns,
    @query,
    default_sort: "picker",
    on.query: @query = value,
  )

  <data_table.Table
    table={@table}
    label="The week's pay"
    class="week-table pin-first"
    cards={false}
    empty="Nobody has any bins or hours yet."
  >
    view body() {
      <data_table.Rows table={@table}>
        view row(index, row) {
          <data_table.TableRow table={@table} index={index} row={row} cell={Cell}/>
        }
      </data_table.Rows>
      if not accounts.is_empty() {
        <tr class="total">
          <td>"Total"</td>
          for it in @columns[1..] key it.field {
            <td><Figure figures={@totals} field={it.field}/></td>
          }
        </tr>
      }
    }
  </data_table.Table>
}

view Cell(account: Account, field: Text) {
  if field == "picker" {
    "{account.picker}"
  } else {
    <Figure figures={account.figures} field={field}/>
  }
}

view Figure(figures: Figures, field: Str) {
  match field {
    "figures.paid_minutes" => "{hours_text(figures.paid_minutes)}"
    "figures.days_pay" => "{money(figures.days_pay)}"
    "figures.overtime_minutes" => "{hours_text(figures.overtime_minutes)}"
    "figures.overtime_pay" => "{money(figures.overtime_pay)}"
    "figures.earned" => "{money(figures.earned)}"
    "figures.paid" => "{money(figures.paid)}"
    "figures.due" if figures.due > 0 => <b>{money(figures.due)}</b>
    "figures.overpaid" if figures.overpaid > 0 => <b class="danger">{money(figures.overpaid)}</b>
    else => "–"
  }
}
