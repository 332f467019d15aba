// Pay slips, which show a picker how their pay was worked out.
import icons { Icon }
import locale
import widgets/dialog
import ../rules/amounts { hours_text, share_text }
import ../rules/day { Day }
import ../rules/pay { Pay, Terms }
import ../rules/payroll { Share, Slip }
import ../rules/tally { Block, Crew, Tally }
import ./dialogs
import ./words { money }

pub view SlipsDialog(day: Day, slips: List<Slip>) {
  <Printout is_empty={slips.is_empty()}>
    for slip in slips { <PaySlip day={day} slip={slip}/> }
  </Printout>
}

pub view Printout(is_empty: Bool, children: view()) {
  <dialog.Dialog class="slips" aria-label="Pay slips" on.close={dialogs.close()}>
    <div class="row actions">
      <button class="primary" disabled={is_empty} on.click={Window.print()}>
        <Icon name={icons.printer}/>"Print"
      </button>
      <button class="end" on.click={dialogs.close()}>"Close"</button>
    </div>
    if is_empty { <p class="empty">"Nobody has any bins or hours yet."</p> }
    children()
  </dialog.Dialog>
}

// `children` are its items, the last of which stands out, and `top` goes above them.
pub view SlipFrame(picker: Str, period: Str, children: view(), top: view()) {
  <article class="slip">
    <header>
      <h2>{picker}</h2>
      <p class="muted">{period}</p>
    </header>
    top()
    <dl>children()</dl>
  </article>
}

view PaySlip(day: Day, slip: Slip) {
  <SlipFrame picker={slip.picker} period={locale.date(day.date, :full)}>
    for i, share in slip.shares key i {
      if share.minutes > 0 or share.pay > 0 { <ShareItem tally={day.tally} share={share}/> }
    }
    <Item title="Paid breaks" detail={about_breaks(slip.pay)} amount={money(slip.pay.breaks)}/>
    if slip.pay.standby_minutes > 0 {
      <Item
        title="Standby"
        detail="{hours_text(slip.pay.standby_minutes)} at {money(day.tally.terms.standby_rate)} an hour"
        amount={money(slip.pay.standby)}
      />
    }
    if slip.pay.top_up > 0 {
      <Item
        title="Top-up"
        detail={about_top_up(slip.pay, day.tally.terms)}
        amount={money(slip.pay.top_up)}
      />
    }
    <Item title="Pay for the day" detail={about_total(slip.pay)} amount={money(slip.pay.total)}/>
  </SlipFrame>
}

view ShareItem(tally: Tally, share: Share) {
  block = tally.block(share.block) else return
  crew = tally.crew(share.crew) else return

  <Item
    title={if block.is_sparse { "{block.name} (sparse)" } else { block.name }}
    detail={about_share(tally, block, crew, share)}
    amount={money(share.pay)}
  />
}

pub view Item(title: Str, detail: Str, amount: Str) {
  <div>
    <dt>{title} " " <small>{detail}</small></dt>
    <dd>{amount}</dd>
  </div>
}

fn about_share(tally: Tally, block: Block, crew: Crew, share: Share) -> Text {
  bins = "{words.bins(crew.bins_in(block.id))} at {money(tally.bin_rate(block))}"
  if not crew.is_team() { return "{bins}, in {hours_text(share.minutes)} hours" }
  others = locale.list(crew.names().filter(name => name != share.picker))
  all_time = crew.minutes_in(block.id)
  basis = if all_time == 0 {
    "shared evenly"
  } else {
    "for {hours_text(share.minutes)} of the team's {hours_text(all_time)} hours"
  }

  "{share_text(share.bins)} of {bins} with {others}, {basis}"
}

fn about_breaks(earned: Pay) -> Text {
  if earned.break_minutes == 0 { return "None today" }
  is_at_floor = earned.piece.units * 60 < earned.floor.units * earned.work_minutes
  "{earned.break_minutes} minutes at {if is_at_floor { "the floor" } else { "your own picking rate" }}"
}

fn about_top_up(earned: Pay, terms: Terms) -> Text {
  covers_standby = earned.standby_minutes > 0 and terms.standby_rate < earned.floor
  "To reach the floor of {money(earned.floor)} an hour{if covers_standby { ", for standby too" } else { "" }}"
}

fn about_total(earned: Pay) -> Text {
  hourly = pay.hourly(earned.total, earned.paid_minutes()) else return "No hours were entered"
  extras = if earned.standby_minutes > 0 { "breaks and standby" } else { "breaks" }
  "{money(hourly)} an hour for {hours_text(earned.paid_minutes())} hours, with {extras}"
}
