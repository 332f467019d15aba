// The grid, and the buttons that add to it.
import icons { Icon }
import ../rules/day { Day }
import ../rules/payroll { Slip }
import ../rules/tally { Tally }
import ./dialogs
import ./doubt_list { DoubtList }
import ./tally_grid { TallyGrid }

pub view TallyTab(day: Day, slips: List<Slip>) {
  <div class="stack">
    if not day.tally.blocks.is_empty() or not day.tally.crews.is_empty() {
      <TallyGrid tally={day.tally} slips={slips} receipts={day.receipts}/>
    }
    <DoubtList tally={day.tally} slips={slips}/>
    if day.tally.blocks.is_empty() or day.tally.crews.is_empty() {
      <FirstSteps tally={day.tally}/>
    } else {
      <p class="muted hint">
        "Type hours as 7:30 or 7.5, leaving out breaks. "
        <span class="wide-only">
          "Tab, Enter and the arrows move, and you can paste from a spreadsheet."
        </span>
      </p>
    }
  </div>
}

view FirstSteps(tally: Tally) {
  <div class="panel empty">
    <Icon name={icons.trees}/>
    if tally.blocks.is_empty() {
      <h2>"Where was the picking?"</h2>
      <p>"Each block of trees gets a pair of columns, and its own rate for a bin."</p>
      <button class="primary" on.click={dialogs.open(:new_block)}>"Add the first block"</button>
    } else {
      <h2>"Who was picking?"</h2>
      <p>"Type or paste their names. They'll carry over to each new day."</p>
      <button class="primary" on.click={dialogs.open(:new_pickers)}>"Add the first pickers"</button>
    }
  </div>
}

pub view TallyButtons() {
  <button on.click={dialogs.open(:new_pickers)}><Icon name={icons.user_plus}/>"Add pickers"</button>
  <button on.click={dialogs.open(:new_team)}><Icon name={icons.users}/>"Add a pair or team"</button>
  <button on.click={dialogs.open(:new_block)}><Icon name={icons.trees}/>"Add a block"</button>
}
