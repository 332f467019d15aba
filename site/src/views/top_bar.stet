import icons { Icon }
import locale
import widgets/menus { Menu, MenuItem, RadioItem }
import ../harvest
import ./dialogs
import ./undo

pub view TopBar() {
  <header>
    <span class="title"><Icon name={icons.apple}/>"Apple Picking Tally"</span>
    <button
      class="ghost icon"
      aria-label="Undo"
      data-tip="Undo"
      disabled={not undo.can_take(:undo)}
      on.click={undo.take_step(:undo)}
    >
      <Icon name={icons.undo_2}/>
    </button>
    <button
      class="ghost icon"
      aria-label="Redo"
      data-tip="Redo"
      disabled={not undo.can_take(:redo)}
      on.click={undo.take_step(:redo)}
    >
      <Icon name={icons.redo_2}/>
    </button>
    if not harvest.is_sample {
      <DaysMenu/>
      <button class="ghost" aria-label="New day" on.click={dialogs.open(:new_day)}>
        <Icon name={icons.calendar_plus}/>
        <span class="wide-only">"New day"</span>
      </button>
    }
    <MoreMenu/>
  </header>
}

view DaysMenu() {
  <Menu class="ghost" aria-label="Days">
    view label() {
      <Icon name={icons.calendar_days}/><span class="wide-only">"Days"</span>
    }
    for date in harvest.dates.reversed() key date {
      <RadioItem checked={date == harvest.day.date} on.click={harvest.open(date)}>
        {locale.date(date, :full)}
      </RadioItem>
    }
  </Menu>
}

view MoreMenu() {
  <Menu class="ghost icon" aria-label="More">
    view label() { <Icon name={icons.ellipsis}/> }
    <MenuItem on.click={dialogs.open(:backup)}>"Back up or restore"</MenuItem>
    if not harvest.is_sample {
      <MenuItem on.click={dialogs.open(:date)}>"Change this day's date"</MenuItem>
      <MenuItem class="danger" on.click={delete_day()}>"Delete this day"</MenuItem>
    }
  </Menu>
}

action delete_day() {
  skip if running

  question = "Delete {locale.date(harvest.day.date, :full)}?"
  detail = "Its bins, hours and receipts will be gone, and Undo won't bring them back."
  if await dialogs.confirm_removal(question, detail, accept: "Delete") {
    harvest.remove_day(harvest.day.date)
  }
}
