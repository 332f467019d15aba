// The grid, with the buttons that add to it.
import icons { Icon }
import ../rules/day { Day }
import ../rules/payroll { Slip }
import ./dialogs
import ./doubt_list { DoubtList }
import ./tally_grid { TallyGrid }

pub view TallyTab(day: Day, slips: List<Slip>) {
  <div class="stack">
    <TallyGrid tally={day.tally} slips={slips}/>
    <DoubtList tally={day.tally} slips={slips}/>
    <div class="row">
      <button on.click={dialogs.open(:new_pickers)}>
        <Icon name={icons.user_plus}/>"Add pickers"
      </button>
      <button on.click={dialogs.open(:new_team)}>
        <Icon name={icons.users}/>"Add a pair or team"
      </button>
      <button on.click={dialogs.open(:new_block)}><Icon name={icons.trees}/>"Add a block"</button>
      <p class="muted end wide-only">
        "Type hours as 7:30 or 7.5. Enter and the arrows move, and you can paste from a spreadsheet."
      </p>
    </div>
  </div>
}
