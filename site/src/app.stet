// A daily tally of the bins that an orchard's pickers have filled, and what they're owed.
import widgets/dialog
import widgets/toasts
import widgets/tooltips
import ./books
import ./harvest
import ./rules/day { Day }
import ./rules/payroll { Slip }
import ./views/backup_dialog { BackupDialog }
import ./views/banners { Banners }
import ./views/block_form { BlockForm }
import ./views/day_forms { DateForm, NewDayForm }
import ./views/dialogs
import ./views/main_screen { MainScreen }
import ./views/payment_form { PaymentForm }
import ./views/people_forms { PickersForm, RenameForm, TeamForm }
import ./views/restore_dialog { RestoreDialog }
import ./views/slips { SlipsDialog }
import ./views/top_bar { TopBar }
import ./views/undo
import ./views/undo_keys
import ./views/week_slips { WeekSlipsDialog }

// Nothing brings back a payment that was cancelled.
claim before books.cancel(_) { dialog.confirm returned true }

// No key or button goes around the check that the day is in sight.
claim never uses harvest.take_step except [undo.take_step]

// Another tab may delete the open day, and a dialog about it mustn't go on to change the next one.
task close_stale_dialog {
  restart on harvest.day.date

  dialogs.close()
}

view Page() {
  <div
    on.mount={undo_keys.turn_off_browser_history()}
    on.keydown={
      if not event.in_text_field and undo_keys.catch_step(event) is some(step) {
        undo.take_step(step)
      }
    }
  >
    <TopBar/>
    if not harvest.is_loading and not books.is_loading {
      <main>
        <Banners/>
        <MainScreen key={harvest.day.date} day={harvest.day} slips={harvest.slips}/>
      </main>
    }
    if dialogs.current is some(kind) {
      <OpenDialog kind={kind} day={harvest.day} slips={harvest.slips}/>
    }
    <dialog.ConfirmDialog/>
    <toasts.ToastList/>
    <tooltips.Tooltips/>
  </div>
}

view OpenDialog(kind: dialogs.Kind, day: Day, slips: List<Slip>) {
  tally = day.tally

  match kind {
    :new_day => <NewDayForm key={day.date} pattern={if harvest.is_sample { none } else { day }}/>
    :date => <DateForm key={day.date} current={day.date}/>
    :backup => <BackupDialog/>
    :restore(offers) => <RestoreDialog offers={offers}/>
    :new_block => <BlockForm key="new" tally={tally} block={none}/>
    :new_pickers => <PickersForm known={known_pickers()}/>
    :new_team => <TeamForm key="new" known={known_pickers()} crew={none}/>
    :team(id) => if tally.crew(id) is some(crew) {
      <TeamForm key={id} known={known_pickers()} crew={crew}/>
    }
    :rename(name) => <RenameForm key={name} name={name}/>
    :slip(name) => <SlipsDialog day={day} slips={slips.filter(slip => slip.picker == name)}/>
    :all_slips => <SlipsDialog day={day} slips={slips.filter(slip => slip.has_worked())}/>
    :week_slips(week) => <WeekSlipsDialog week={week}/>
    :new_payment(week) => <PaymentForm key={week} week={week}/>
    :block(id) => if tally.block(id) is some(block) {
      <BlockForm key={id} tally={tally} block={block}/>
    }
  }
}

// The open day's spellings come first, and then those from the rest of the season.
fn known_pickers() -> List<Text> {
  Set.of(harvest.day.tally.pickers() + harvest.days.flat_map(day => day.tally.pickers())).keys()
}
