// The grid of pickers against blocks.
import browser
import icons { Icon }
import extra/data_table/cells { Cell }
import ../rules/amounts { hours_text, share_text }
import ../rules/doubts
import ../rules/lines { Line }
import ../rules/payroll { Slip }
import ../rules/rates
import ../rules/shed { Receipt }
import ../rules/tally { Block, Crew, Tally }
import ./dialogs
import ./entry { Entry }
import ./line_menu { LineMenu }
import ./shed_badge { ShedBadge }
import ./words { money }

// What fits across upright paper. The whole day's columns take the room of two blocks.
const blocks_across_paper = 5

// What one table has: the blocks from position `start` up to `end`, and perhaps the whole day.
data Span { key start: Size, end: Size, has_day: Bool }

pub view TallyGrid(tally: Tally, slips: List<Slip>, receipts: List<Receipt>) {
  // Paper's tables are drawn only when they're needed, so that they don't slow the typing.
  var is_printing = false
  var has_print_styles = false
  live needs_paper = @is_printing or @has_print_styles

  fn watch_printing() {
    window.on_beforeprint(_ => @is_printing = true)
    window.on_afterprint(_ => @is_printing = false)

    // A preview may apply the print styles without those events.
    window.match_media("print").on_change(change => @has_print_styles = change.matches)
  }

  <div class="scroller" class.screen-only={@needs_paper} on.mount={watch_printing()}>
    span = Span { start: 0, end: tally.blocks.size, has_day: true }
    <Table tally={tally} slips={slips} receipts={receipts} span={span} is_paper={false}/>
  </div>
  if @needs_paper {
    <div class="paper">
      for span in paper_spans(tally.blocks.size) {
        <Table tally={tally} slips={slips} receipts={receipts} span={span} is_paper={true}/>
      }
    </div>
  }
}

fn paper_spans(blocks: Size) -> List<Span> {
  tables = (blocks + 2).ceil_div(blocks_across_paper)
  List.filled_by(tables, i => Span {
    start: min(i * blocks_across_paper, blocks),
    end: min((i + 1) * blocks_across_paper, blocks),
    has_day: i == tables - 1,
  })
}

view Table(tally: Tally, slips: List<Slip>, receipts: List<Receipt>, span: Span, is_paper: Bool) {
  live all_lines = lines.lay_out(tally)
  live blocks = copy tally.blocks[span.start..span.end]

  <table class="tally" aria-label="Bins and hours">
    <thead>
      <tr>
        <th scope="col" rowspan="2" class="name">"Picker"</th>
        for block in @blocks {
          <BlockHeading tally={tally} block={block} is_paper={is_paper}/>
        }
        if span.has_day {
          <th scope="colgroup" colspan="4" class="edge day">"Whole day"</th>
        }
      </tr>
      <tr class="units">
        for _block in @blocks {
          <th scope="col" class="edge">"Bins"</th>
          <th scope="col">"Hours"</th>
        }
        if span.has_day {
          <th scope="col" class="edge day">"Bins"</th>
          <th scope="col" class="day">"Hours"</th>
          <th scope="col" class="day">"Top-up"</th>
          <th scope="col" class="day">"Pay"</th>
        }
      </tr>
    </thead>
    <tbody>
      for row, line in @all_lines {
        crew = tally.crew(line.crew) else continue
        <tr data-role={line.role}>
          <th scope="row" class="name"><LineMenu line={line} crew={crew}/></th>
          for i, block in @blocks {
            for column in 2 * (span.start + i)..2 * (span.start + i + 1) {
              cell = Cell { line: row, column }
              <GridCell line={line} crew={crew} block={block} cell={cell} is_paper={is_paper}/>
            }
          }
          if span.has_day {
            <DayCells line={line} slip={slips.first_where(slip => slip.picker == line.name)}/>
          }
        </tr>
      }
    </tbody>
    <tfoot>
      <TotalRow tally={tally} slips={slips} span={span}/>
      <ChecksRow tally={tally} receipts={receipts} span={span}/>
    </tfoot>
  </table>
}

view BlockHeading(tally: Tally, block: Block, is_paper: Bool) {
  <th scope="colgroup" colspan="2" class="edge block">
    // Chromium leaves a button out of a heading that it repeats on the next sheet.
    if is_paper {
      <b>{block.name}</b>
    } else {
      <button
        class="plain"
        aria-label="Change {block.name}"
        on.click={dialogs.open(:block(block.id))}
      >
        {block.name}
        <Icon name={icons.pencil}/>
      </button>
    }
    <small>
      "{money(tally.bin_rate(block))} a bin"
      if block.is_sparse { " " <span class="badge hue-2">"Sparse"</span> }
    </small>
  </th>
}

view GridCell(line: Line, crew: Crew, block: Block, cell: Cell, is_paper: Bool) {
  field = lines.field_at(cell.column)
  text = line.texts.get(cell.column) else ""

  if lines.takes(line.role, field) {
    <td
      class="typed"
      class.edge={field == :bins}
      class.missing={doubts.missing_field(crew, block.id) == field}
    >
      if is_paper { {text} } else { <Entry line={line} block={block} cell={cell}/> }
    </td>
  } else {
    <td class.edge={field == :bins}>{text}</td>
  }
}

// A picker's day is shown on their first line alone, so that the columns add up.
view DayCells(line: Line, slip: read Slip?) {
  if line.role == :team {
    <td colspan="4" class="edge day note">"Shared by hours"</td>
  } else if line.is_repeat {
    <td colspan="4" class="edge day note">"Counted above"</td>
  } else if slip is some(found) {
    <td class="edge day">{share_text(found.bins())}</td>
    <td class="day">{hours_text(found.pay.work_minutes)}</td>
    <td class="day top-up">
      if found.pay.top_up > 0 { {money(found.pay.top_up)} }
    </td>
    <td class="day pay">{money(found.pay.total)}</td>
  }
}

view TotalRow(tally: Tally, slips: List<Slip>, span: Span) {
  totals = payroll.totals(slips)

  <tr class="totals">
    <th scope="row" class="name">"Total"</th>
    for block in tally.blocks[span.start..span.end] {
      <td class="edge">"{tally.bins_in(block.id)}"</td>
      <td>{hours_text(tally.minutes_in(block.id))}</td>
    }
    if span.has_day {
      <td class="edge day">{share_text(totals.bins)}</td>
      <td class="day">{hours_text(totals.work_minutes)}</td>
      <td class="day top-up">{money(totals.top_up)}</td>
      <td class="day pay">{money(totals.total)}</td>
    }
  </tr>
}

view ChecksRow(tally: Tally, receipts: List<Receipt>, span: Span) {
  <tr class="checks">
    <th scope="row" class="name">"Checks"</th>
    for comparison in shed.compare(tally, receipts)[span.start..span.end] key comparison.block.id {
      <td colspan="2" class="edge">
        <div>
          <ShedBadge verdict={comparison.verdict()}/>
          if rates.is_too_low(tally, comparison.block) {
            " " <span class="badge warning">"Rate too low"</span>
          }
        </div>
      </td>
    }
    if span.has_day { <td colspan="4" class="edge day"></td> }
  </tr>
}
