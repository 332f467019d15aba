// The day at a glance.
import icons { Drawing, Icon }
import locale
import ../rules/amounts { hours_text, share_text }
import ../rules/day { Day }
import ../rules/payroll { Slip }
import ../rules/rates
import ../rules/shed { Comparison }
import ../rules/tally { Block, Tally }
import ./sections { Section }
import ./words { money }

type Tone = plain | good | caution | bad

pub view Summary(day: Day, slips: List<Slip>) {
  live totals = payroll.totals(slips)
  live at_work = slips.count(slip => slip.has_worked())
  live topped_up = slips.count(slip => slip.pay.top_up > 0)

  <ul class="summary">
    <Figure icon={icons.apple} opens={:tally} label="Bins picked" figure={share_text(@totals.bins)}>
      "{@at_work.with_noun("picker", "pickers")}, {hours_text(@totals.work_minutes)} hours"
    </Figure>
    <Figure icon={icons.wallet} opens={:pay} label="To pay" figure={money(@totals.total)}>
      if @topped_up == 0 {
        "No top-ups"
      } else {
        "{money(@totals.top_up)} tops up {@topped_up.with_noun("picker", "pickers")}"
      }
    </Figure>
    <ShedFigure blocks={shed.compare(day.tally, day.receipts)}/>
    <RatesFigure tally={day.tally}/>
  </ul>
}

view ShedFigure(blocks: List<Comparison>) {
  (figure, detail, tone): (Text, Text, Tone) = match shed.standing(blocks) {
    :differs(differing) => ("Disagrees", "On {some_blocks(differing)}", :bad)
    :waits_for(waiting) => ("Waiting", "No receipt for {some_blocks(waiting)}", :plain)
    :all_agree => ("Agrees", "On every block", :good)
    :nothing_picked => ("–", "No bins to compare yet", :plain)
  }

  <Figure icon={icons.warehouse} opens={:shed} label="Packing shed" figure={figure} tone={tone}>
    {detail}
  </Figure>
}

view RatesFigure(tally: Tally) {
  low = tally.blocks.filter(block => rates.is_too_low(tally, block)).map(block => block.name)
  (figure, detail, tone): (Text, Text, Tone) = if not low.is_empty() {
    ("{low.size} too low", locale.list(low), :caution)
  } else if tally.blocks.any(block => tally.minutes_in(block.id) > 0) {
    ("None too low", "Half or more reach the floor", :good)
  } else {
    ("–", "No hours to go by yet", :plain)
  }

  <Figure icon={icons.scale} opens={:rates} label="Block rates" figure={figure} tone={tone}>
    {detail}
  </Figure>
}

fn some_blocks(blocks: [Block]) -> Text {
  if blocks.size > 3 {
    "{blocks.size} blocks"
  } else {
    locale.list(blocks.map(block => block.name))
  }
}

view Figure(
  icon: Drawing,
  opens: Section,
  label: Str,
  figure: Str,
  tone: Tone = :plain,
  children: view(),
) {
  <li data-tone={tone}>
    <span class="emblem"><Icon name={icon}/></span>
    <div>
      <p><button class="plain muted" on.click={sections.open(opens)}>{label}</button></p>
      <p class="figure">{figure}</p>
      <p class="muted detail">children()</p>
    </div>
  </li>
}
