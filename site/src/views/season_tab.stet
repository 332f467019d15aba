// The totals for a run of days, such as the whole harvest, without overtime.
import icons { Icon }
import locale
import time { Date }
import extra/data_table { Query, column }
import ../harvest
import ../rules/amounts { hours_text, share_text }
import ../rules/doubts
import ../rules/payroll { Totals }
import ../rules/season { PickerTotals }
import ./downloads
import ./sections
import ./words { money, percent }

pub view SeasonTab() {
  var from: Date? = none
  var to: Date? = none
  live days = season.between(harvest.days, @from, @to)
  live period = season.by_day(@days)
  live doubtful = doubts.dates_to_check(@days)

  <div class="stack">
    <div class="row period">
      <label>"From" <input type="date" value={edit @from}/></label>
      <label>"To" <input type="date" value={edit @to}/></label>
      <p class="lead">
        <b>"{money(@period.total)}"</b>
        " for {share_text(@period.bins)} bins over {@days.size.with_noun("day", "days")}"
        if @period.standby > 0 { ", of which {money(@period.standby)} is standby" }
      </p>
      <button class="end" disabled={@days.is_empty()} on.click={downloads.save_pay(@days)}>
        <Icon name={icons.download}/>"Download CSV"
      </button>
    </div>
    <p class="muted hint">"These totals leave out overtime, which is on the Payday tab."</p>
    if not @doubtful.is_empty() {
      dates = @doubtful.map(date => locale.date(date, :month_and_day))
      <p class="alert warning doubts">
        "There are entries to check before you pay, on {locale.list(dates)}."
      </p>
    }
    if @days.is_empty() {
      <p class="panel empty">"There are no days between those dates."</p>
    } else {
      <div class="season">
        <PickerTable rows={season.by_picker(@days)}/>
        <DayChart daily={@period.daily}/>
      </div>
    }
  </div>
}

view PickerTable(rows: List<PickerTotals>) {
  var query = Query { page_size: 10_000 }
  live columns = [
    column("picker", "Picker"),
    column("days", "Days"),
    column("totals.bins", "Bins"),
    column("totals.work_minutes", "Hours"),
    column("totals.standby", "Standby pay", hidden: rows.all(row => row.totals.standby == 0)),
    column("totals.top_up", "Top-ups"),
    column("totals.total", "Pay", cell_class: "card-top"),
  ]

  live table = data_table.table(
    rows,
    row => row.picker,
    @columns,
    @query,
    default_sort: "picker",
    on.query: @query = value,
  )

  <section class="panel">
    <h2>"By picker"</h2>
    <data_table.Table
      table={@table}
      label="By picker"
      class="by-picker"
      empty="Nobody has any bins or hours yet."
    >
      view cell(row, field) {
        match field {
          "picker" => "{row.picker}"
          "days" => "{row.days}"
          "totals.bins" => "{share_text(row.totals.bins)}"
          "totals.work_minutes" => "{hours_text(row.totals.work_minutes)}"
          "totals.standby" => if row.totals.standby > 0 {
            "{money(row.totals.standby)}"
          } else {
            "–"
          }
          "totals.top_up" => if row.totals.top_up > 0 {
            <b class="warning">{money(row.totals.top_up)}</b>
          } else {
            "–"
          }
          else => <b>{money(row.totals.total)}</b>
        }
      }
    </data_table.Table>
  </section>
}

view DayChart(daily: List<(Date, Totals)>) {
  widest = daily.map(((_, totals)) => totals.total).max() else 0

  <section class="panel">
    <header>
      <h2>"By day"</h2>
      <small class="muted">
        if daily.any(((_, totals)) => totals.standby > 0) {
          <i class="standby swatch"></i>"Standby "
        }
        <i class="top-up swatch"></i>"Top-ups"
      </small>
    </header>
    <ul class="days">
      for (date, totals) in daily key date {
        <li>
          <button class="link" on.click={open_day(date)}>
            {locale.date(date, :month_and_day)}
          </button>
          <span class="bar" aria-hidden="true">
            if widest > 0 {
              <i class="earned" style.width="{percent(totals.piece + totals.breaks, widest)}%"></i>
              if totals.standby > 0 {
                <i class="standby" style.width="{percent(totals.standby, widest)}%"></i>
              }
              <i class="top-up" style.width="{percent(totals.top_up, widest)}%"></i>
            }
          </span>
          <span class="muted">" {share_text(totals.bins)} bins "</span>
          <span>{money(totals.total)}</span>
        </li>
      }
    </ul>
  </section>
}

fn open_day(date: Date) {
  harvest.open(date)
  sections.open(:tally)
}
