// The grid, and the buttons that add to it.
import icons { Icon }
import ../rules/day { Day }
import ../rules/payroll { Slip }
import ./dialogs
import ./doubt_list { DoubtList }
import ./tally_grid { TallyGrid }

pub view TallyTab(day: Day, slips: List<Slip>) {
  <div class="stack">
    <TallyGrid tally={day.tally} slips={slips} receipts={day.receipts}/>
    <DoubtList tally={day.tally} slips={slips}/>
    <p class="muted hint">
      "Type hours as 7:30 or 7.5, leaving out breaks. "
      <span class="wide-only">
        "Tab, Enter and the arrows move, and you can paste from a spreadsheet."
      </span>
    </p>
  </div>
}

pub view TallyButtons() {
  <button on.click={dialogs.open(:new_pickers)}><Icon name={icons.user_plus}/>"Add pickers"</button>
  <button on.click={dialogs.open(:new_team)}><Icon name={icons.users}/>"Add a pair or team"</button>
  <button on.click={dialogs.open(:new_block)}><Icon name={icons.trees}/>"Add a block"</button>
}
