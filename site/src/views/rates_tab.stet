// What each block's rate came to by the hour for those who picked there.
import icons { Icon }
import ../harvest
import ../rules/amounts { Money }
import ../rules/day { Day }
import ../rules/payroll
import ../rules/rates { Pace }
import ../rules/tally { Block }
import ./words { money, percent }

pub view RatesTab(day: Day) {
  // The blocks share one scale, so that they can be compared by eye.
  live all_paces = day.tally.blocks.flat_map(block => rates.paces(day.tally, block))
  live widest = max(@all_paces.map(pace => pace.hourly()).max() else 0, day.tally.terms.floor)

  <div class="stack">
    if day.tally.blocks.is_empty() {
      <p class="panel empty">"Add a block to the tally, and its rate will be checked here."</p>
    } else {
      <p class="lead">
        <b>"What each picker's bins paid by the hour."</b>
        " A rate is too low if more than half of a block's pickers are under the line, which is the floor of {money(day.tally.terms.floor)}."
      </p>
    }
    <div class="cards">
      for block in day.tally.blocks { <RateCard day={day} block={block} widest={@widest}/> }
    </div>
  </div>
}

view RateCard(day: Day, block: Block, widest: Money) {
  live floor = day.tally.terms.floor
  live paces = rates.paces(day.tally, block).sorted_by(pace => -pace.hourly())
  live under = @paces.count(pace => pace.is_under(@floor))
  live is_too_low = rates.is_too_low(day.tally, block)

  <section class="panel rate-card" aria-label={block.name}>
    <header>
      <h2>{block.name}</h2>
      if @is_too_low {
        <span class="badge warning">"Too low"</span>
      } else if not @paces.is_empty() {
        <span class="badge success">"High enough"</span>
      }
    </header>
    <p class="muted finding">
      "{money(day.tally.bin_rate(block))} a bin. "
      if @paces.is_empty() {
        "Nobody has hours here yet."
      } else {
        "Under the floor: {@under} of {@paces.size}."
      }
    </p>
    <ul>
      for pace in @paces { <PaceRow pace={pace} floor={@floor} widest={widest}/> }
    </ul>
    if @is_too_low { <Suggestion day={day} block={block}/> }
  </section>
}

view PaceRow(pace: Pace, floor: Money, widest: Money) {
  <li class.under={pace.is_under(floor)}>
    <span class="who">"{pace.picker} "</span>
    <span class="track" aria-hidden="true">
      <i class="stem" style.width="{percent(pace.hourly(), widest)}%"><Icon name={icons.apple}/></i>
      <i class="floor" style.left="{percent(floor, widest)}%"></i>
    </span>
    <span class="number">{money(pace.hourly())}</span>
  </li>
}

view Suggestion(day: Day, block: Block) {
  live fair = rates.with_fair_rate(day.tally, block)

  <div class="suggestion">
    if @fair is some(raised) {
      rate = money(day.tally.bin_rate(raised))
      before = payroll.totals(day.slips())
      after = payroll.totals(with_block(day, raised).slips())
      <p>
        "At " <b>"{rate} a bin"</b> ", at least half would reach the floor. "
        "The day would cost {money(after.total - before.total)} more, with {money(before.top_up - after.top_up)} less in top-ups."
      </p>
      <button class="primary" on.click={harvest.change(open => open.tally.change_block(raised))}>
        "Pay {rate} a bin"
      </button>
    } else {
      <p>
        "No rate would lift half of them to the floor. Are some of their bins still to be typed?"
      </p>
    }
  </div>
}

fn with_block(day: Day, block: Block) -> Day {
  var changed = copy day
  changed.tally.change_block(block)
  changed
}
