// The grid of pickers against blocks.
import icons { Icon }
import extra/data_table/cells { Cell }
import ../rules/amounts { hours_text, share_text }
import ../rules/doubts
import ../rules/lines { Line }
import ../rules/payroll { Slip }
import ../rules/rates
import ../rules/shed { Receipt }
import ../rules/tally { Block, Crew, Tally }
import ./dialogs
import ./entry { Entry }
import ./line_menu { LineMenu }
import ./shed_badge { ShedBadge }
import ./words { money }

pub view TallyGrid(tally: Tally, slips: List<Slip>, receipts: List<Receipt>) {
  live all_lines = lines.lay_out(tally)

  <div class="scroller">
    <table class="tally" aria-label="Bins and hours">
      <thead>
        <tr>
          <th scope="col" rowspan="2" class="name">"Picker"</th>
          for block in tally.blocks { <BlockHeading tally={tally} block={block}/> }
          <th scope="colgroup" colspan="4" class="edge day">"Whole day"</th>
        </tr>
        <tr class="units">
          for _block in tally.blocks {
            <th scope="col" class="edge">"Bins"</th>
            <th scope="col">"Hours"</th>
          }
          <th scope="col" class="edge day">"Bins"</th>
          <th scope="col" class="day">"Hours"</th>
          <th scope="col" class="day">"Top-up"</th>
          <th scope="col" class="day">"Pay"</th>
        </tr>
      </thead>
      <tbody>
        for row, line in @all_lines {
          crew = tally.crew(line.crew) else continue
          <tr data-role={line.role}>
            <th scope="row" class="name"><LineMenu line={line} crew={crew}/></th>
            for i, block in tally.blocks {
              for column in 2 * i..2 * i + 2 {
                <GridCell line={line} crew={crew} block={block} cell={Cell { line: row, column }}/>
              }
            }
            <DayCells line={line} slip={slips.first_where(slip => slip.picker == line.name)}/>
          </tr>
        }
      </tbody>
      <tfoot>
        <TotalRow tally={tally} slips={slips}/>
        <ChecksRow tally={tally} receipts={receipts}/>
      </tfoot>
    </table>
  </div>
}

view BlockHeading(tally: Tally, block: Block) {
  <th scope="colgroup" colspan="2" class="edge block">
    <button
      class="plain"
      aria-label="Change {block.name}"
      on.click={dialogs.open(:block(block.id))}
    >
      {block.name}
      <Icon name={icons.pencil}/>
    </button>
    <small>
      "{money(tally.bin_rate(block))} a bin"
      if block.is_sparse { " " <span class="badge hue-2">"Sparse"</span> }
    </small>
  </th>
}

view GridCell(line: Line, crew: Crew, block: Block, cell: Cell) {
  field = lines.field_at(cell.column)

  if lines.takes(line.role, field) {
    <td
      class="typed"
      class.edge={field == :bins}
      class.missing={doubts.missing_field(crew, block.id) == field}
    >
      <Entry line={line} block={block} cell={cell}/>
    </td>
  } else {
    <td class.edge={field == :bins}>{line.texts.get(cell.column) else ""}</td>
  }
}

// A picker's day is shown on their first line alone, so that the columns add up.
view DayCells(line: Line, slip: read Slip?) {
  if line.role == :team {
    <td colspan="4" class="edge day note">"Shared by hours"</td>
  } else if line.is_repeat {
    <td colspan="4" class="edge day note">"Counted above"</td>
  } else if slip is some(found) {
    <td class="edge day">{share_text(found.bins())}</td>
    <td class="day">{hours_text(found.pay.work_minutes)}</td>
    <td class="day top-up">
      if found.pay.top_up > 0 { {money(found.pay.top_up)} }
    </td>
    <td class="day pay">{money(found.pay.total)}</td>
  }
}

view TotalRow(tally: Tally, slips: List<Slip>) {
  totals = payroll.totals(slips)

  <tr class="totals">
    <th scope="row" class="name">"Total"</th>
    for block in tally.blocks {
      <td class="edge">"{tally.bins_in(block.id)}"</td>
      <td>{hours_text(tally.minutes_in(block.id))}</td>
    }
    <td class="edge day">{share_text(totals.bins)}</td>
    <td class="day">{hours_text(totals.work_minutes)}</td>
    <td class="day top-up">{money(totals.top_up)}</td>
    <td class="day pay">{money(totals.total)}</td>
  </tr>
}

view ChecksRow(tally: Tally, receipts: List<Receipt>) {
  <tr class="checks">
    <th scope="row" class="name">"Checks"</th>
    for comparison in shed.compare(tally, receipts) key comparison.block.id {
      <td colspan="2" class="edge">
        <div>
          <ShedBadge verdict={comparison.verdict()}/>
          if rates.is_too_low(tally, comparison.block) {
            " " <span class="badge warning">"Rate too low"</span>
          }
        </div>
      </td>
    }
    <td colspan="4" class="edge day"></td>
  </tr>
}
