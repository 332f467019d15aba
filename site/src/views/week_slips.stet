// One slip for each picker's week: their days, their overtime, and what they've been paid.
import locale
import time { Date }
import ../books
import ../rules/amounts { Money, hours_text, share_text }
import ../rules/day { DaySlip }
import ../rules/overtime { Limit }
import ../rules/payroll
import ../rules/spellings { name_key }
import ../rules/weekly { Account, Figures }
import ./slips { Item, Printout, SlipFrame }
import ./words { money }

data Received { picker: Text, paid_on: Date, amount: Money }

pub view WeekSlipsDialog(week: Date) {
  live accounts = books.accounts(week)
  live worked = weekly.slips_in(week, books.days).group_by(it => name_key(it.slip.picker))
  live received = received_for(week).group_by(it => name_key(it.picker))

  <Printout is_empty={@accounts.is_empty()}>
    for account in @accounts {
      who = name_key(account.picker)
      <WeekSlip
        week={week}
        account={account}
        worked={@worked.get(who) else []}
        received={@received.get(who) else []}
      />
    }
  </Printout>
}

view WeekSlip(week: Date, account: Account, worked: List<DaySlip>, received: List<Received>) {
  figures = account.figures
  has_standby = worked.any(it => it.slip.pay.standby_minutes > 0)

  <SlipFrame picker={account.picker} period={words.week_title(week)}>
    view top() {
      if not worked.is_empty() { <Days worked={worked}/> }
    }
    <Item
      title="Days' pay"
      detail="For {hours_text(figures.paid_minutes)} paid hours, with breaks{if has_standby { ", standby" } else { "" }} and top-ups"
      amount={money(figures.days_pay)}
    />
    <Item
      title="Overtime"
      detail={about_overtime(figures, books.current.limit(week))}
      amount={money(figures.overtime_pay)}
    />
    <Item title="Earned" detail="" amount={money(figures.earned)}/>
    for i, it in received key i {
      <Item title="Paid on {locale.date(it.paid_on, :long)}" detail="" amount={money(it.amount)}/>
    }
    if figures.overpaid > 0 {
      <Item title="Overpaid" detail="" amount={money(figures.overpaid)}/>
    } else {
      <Item title="Due" detail="" amount={money(figures.due)}/>
    }
  </SlipFrame>
}

// An old day may have a slip for each spelling of a name, and those share a row.
view Days(worked: List<DaySlip>) {
  <table>
    <thead>
      <tr><th>"Day"</th><th>"Bins"</th><th>"Paid hours"</th><th>"Top-up"</th><th>"Pay"</th></tr>
    </thead>
    <tbody>
      for date, own in worked.group_by(it => it.date) key date {
        totals = payroll.totals(own.map(it => it.slip))
        <tr>
          <td>"{locale.date(date, :short_weekday)}, {locale.date(date, :month_and_day)}"</td>
          <td>{share_text(totals.bins)}</td>
          <td>{hours_text(own.sum(it => it.slip.pay.paid_minutes()))}</td>
          <td>
            if totals.top_up > 0 { "{money(totals.top_up)}" } else { "–" }
          </td>
          <td>{money(totals.total)}</td>
        </tr>
      }
    </tbody>
  </table>
}

fn received_for(week: Date) -> List<Received> {
  books.current.payments_for(week).filter(payment => not payment.is_cancelled).flat_map(payment => {
    payment.payouts.map(it => Received {
      picker: it.picker,
      paid_on: payment.paid_on,
      amount: it.amount,
    })
  })
}

// The sum is in minutes, and has no rounded average, so that a calculator gives the same answer.
fn about_overtime(figures: Figures, limit: Limit) -> Text {
  :hours(hours) = limit else return "None, since this week has no limit"
  Figures { paid_minutes, days_pay, overtime_minutes, .. } = figures
  the_limit = "the limit of {hours.with_noun("hour", "hours")}"
  if overtime_minutes == 0 { return "No time over {the_limit}" }
  "{hours_text(overtime_minutes)} over {the_limit}, at an extra half of your average pay: {money(days_pay)} ÷ {paid_minutes.with_commas()} paid minutes × {overtime_minutes.with_commas()} over ÷ 2, rounded up to the cent"
}
