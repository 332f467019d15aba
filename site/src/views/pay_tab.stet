// What each picker is owed for the day, and how that compares with the floor.
import fields
import icons { Icon }
import extra/data_table { Query, column }
import ../rules/amounts { BinShare, Money, hours_text, share_text }
import ../rules/day { Day }
import ../rules/pay
import ../rules/payroll { Slip, Totals }
import ../rules/tally { Tally }
import ./dialogs
import ./doubt_list { DoubtList }
import ./downloads
import ./words { money, percent }

data Row {
  picker: Text,
  bins: BinShare,
  minutes: Int,
  piece: Money,
  breaks: Money,
  standby: Money,
  top_up: Money,
  total: Money,
  hourly: Money?,
}

Row is fields.Fields

fn row_for(slip: Slip) -> Row {
  Row {
    picker: slip.picker,
    bins: slip.bins(),
    minutes: slip.pay.work_minutes,
    piece: slip.pay.piece,
    breaks: slip.pay.breaks,
    standby: slip.pay.standby,
    top_up: slip.pay.top_up,
    total: slip.pay.total,
    hourly: pay.hourly(slip.pay.total, slip.pay.paid_minutes()),
  }
}

pub view PayTab(tally: Tally, slips: List<Slip>) {
  var query = Query { page_size: 10_000 }
  live rows = slips.filter(slip => slip.has_worked()).map(slip => row_for(slip))
  live widest = max(@rows.filter_map(row => row.hourly).max() else 0, tally.terms.floor)
  live columns = [
    column("picker", "Picker"),
    column("bins", "Bins"),
    column("minutes", "Hours"),
    column("piece", "Piece pay", cell_class: "wide-only"),
    column("breaks", "Breaks", cell_class: "wide-only"),
    column("standby", "Standby pay", hidden: @rows.all(row => row.standby == 0)),
    column("top_up", "Top-up"),
    column("total", "Pay", cell_class: "card-top"),
    column("hourly", "For each paid hour", cell_class: "chart"),
  ]

  live table = data_table.table(
    @rows,
    row => row.picker,
    @columns,
    @query,
    default_sort: "picker",
    on.query: @query = value,
  )

  <div class="stack">
    <DoubtList tally={tally} slips={slips}/>
    <div class="panel">
      <Sum totals={payroll.totals(slips)} floor={tally.terms.floor}/>
      <data_table.Table
        table={@table}
        label="Pay"
        class="pay-table"
        empty="Nobody has any bins or hours yet."
      >
        view cell(row, field) {
          match field {
            "picker" => <button class="link" on.click={dialogs.open(:slip(row.picker))}>
              {row.picker}
            </button>
            "bins" => "{share_text(row.bins)}"
            "minutes" => "{hours_text(row.minutes)}"
            "piece" => "{money(row.piece)}"
            "breaks" => "{money(row.breaks)}"
            "standby" => if row.standby > 0 { "{money(row.standby)}" } else { "–" }
            "top_up" => if row.top_up > 0 {
              <b class="warning">{money(row.top_up)}</b>
            } else {
              "–"
            }
            "total" => <b>{money(row.total)}</b>
            else => <HourlyBar row={row} floor={tally.terms.floor} widest={@widest}/>
          }
        }
      </data_table.Table>
    </div>
  </div>
}

pub view PayButtons(day: Day) {
  <button on.click={downloads.save_pay([day])}><Icon name={icons.download}/>"Download CSV"</button>
  <button on.click={dialogs.open(:all_slips)}><Icon name={icons.receipt_text}/>"Pay slips"</button>
}

// This is also the key to the bars' colors.
view Sum(totals: Totals, floor: Money) {
  <p class="sum">
    <span><i class="piece"></i>"Piece pay " <b>{money(totals.piece)}</b></span>
    <span>" + " <i class="breaks"></i>"Paid breaks " <b>{money(totals.breaks)}</b></span>
    if totals.standby > 0 {
      <span>" + " <i class="standby"></i>"Standby " <b>{money(totals.standby)}</b></span>
    }
    <span>" + " <i class="top-up"></i>"Top-ups " <b>{money(totals.top_up)}</b></span>
    <span>" = " <b>{money(totals.total)}</b></span>
    <span class="end muted">" " <i class="floor"></i>"The floor, {money(floor)} an hour"</span>
  </p>
}

// The bar's length is the pay for an hour, and it's divided as the day's pay is.
view HourlyBar(row: Row, floor: Money, widest: Money) {
  if row.hourly is some(hourly) {
    <div class="hourly">
      <div class="track" aria-hidden="true">
        <div class="bar" style.width="{percent(hourly, widest)}%">
          <i class="piece" style.width="{percent(row.piece, row.total)}%"></i>
          <i class="breaks" style.width="{percent(row.breaks, row.total)}%"></i>
          <i class="standby" style.width="{percent(row.standby, row.total)}%"></i>
          <i class="top-up" style.width="{percent(row.top_up, row.total)}%"></i>
        </div>
        <i class="floor" style.left="{percent(floor, widest)}%"></i>
      </div>
      <span>{money(hourly)}</span>
    </div>
  } else {
    <span class="warning">"No hours"</span>
  }
}
