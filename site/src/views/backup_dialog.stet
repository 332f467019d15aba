import icons { Icon }
import locale
import time { Date }
import uploads { FileButton }
import widgets/dialog
import widgets/toasts
import ../harvest
import ../rules/backup
import ../rules/day { Day }
import ../rules/payroll
import ../rules/restoring { Offer }
import ./dialogs
import ./downloads
import ./words { money }

pub view BackupDialog() {
  live unsound = harvest.days.filter(day => not backup.is_sound(day)).map(day => day.date).sorted()

  <dialog.Dialog aria-label="Backup" on.close={dialogs.close()}>
    <div class="stack">
      <h2>"Back up or restore"</h2>
      <p>
        "Your days are kept in this browser alone. A backup has all of them, to keep safe or to take to another device."
      </p>
      <p>"Restoring one offers the days that aren't here, and leaves those that are."</p>
      if not @unsound.is_empty() {
        dates = locale.list(@unsound.map(date => locale.date(date, :month_and_day)))
        <p class="alert danger">
          "A backup can't be restored until the names on {dates} are put right."
        </p>
      }
      if not harvest.unreadable.is_empty() {
        <p class="alert warning">
          "A backup leaves out {locale.list(harvest.unreadable)}, which can't be read. Restoring one can replace any such day that it has."
        </p>
      }
      <div class="row">
        <button
          class="primary"
          disabled={harvest.is_sample}
          on.click={downloads.save_backup(harvest.days)}
        >
          <Icon name={icons.download}/>"Download a backup"
        </button>
        <FileButton accept=".json" multiple={false} on.files={for file in value { restore(file) }}>
          "Restore a backup"
        </FileButton>
        <button class="end" on.click={dialogs.close()}>"Close"</button>
      </div>
    </div>
  </dialog.Dialog>
}

action restore(file: File) {
  queue if running

  days = backup.read_days(await Files.read_text(file) else "") else {
    toasts.show(
      "That file isn't a backup from this page, or it's damaged. Nothing was restored.",
      kind: :error,
    )
    return
  }

  offers = harvest.offers(days)
  has_saved_days = not harvest.is_sample or not harvest.unreadable.is_empty()
  if has_saved_days and not offers.is_empty() {
    dialogs.open(:restore(offers, days.size))
  } else {
    add_ticked(offers, days.size)
  }
}

fn add_ticked(offers: [Offer], days_in_file: Int) {
  added = harvest.restore(offers)
  already_here = days_in_file - added - offers.count(offer => not offer.is_ticked)
  left = if already_here > 0 { ", and left the {already_here} that you already had" } else { "" }
  toasts.show("Restored {added.with_noun("day", "days")}{left}.", kind: :success)
  dialogs.close()
}

pub view RestoreDialog(offers: List<Offer>, days_in_file: Int) {
  var answers = copy offers

  <dialog.AlertDialog aria-label="Days to restore" on.close={dialogs.close()}>
    <form on.submit={add_ticked(@answers, days_in_file)}>
      <h2>"Which days should be added?"</h2>
      <ul class="list">
        for i, offer in @answers key i {
          <li>
            <label>
              <input type="checkbox" checked={edit @answers[i].is_ticked}/>
              <OfferedDay day={offer.day} same_as={offer.same_as}/>
            </label>
          </li>
        }
      </ul>
      <footer class="row">
        <button type="button" class="end" on.click={dialogs.close()}>"Cancel"</button>
        <button class="primary">"Restore"</button>
      </footer>
    </form>
  </dialog.AlertDialog>
}

view OfferedDay(day: Day, same_as: List<Date>) {
  live bins = day.tally.blocks.sum(block => day.tally.bins_in(block.id))
  live pay = payroll.totals(day.slips()).total

  <span class="offered">
    <b>{locale.date(day.date, :long)}</b>
    <span class="muted">" {words.bins(@bins)} "</span>
    <span>{money(@pay)}</span>
    if not same_as.is_empty() {
      dates = locale.list(same_as.map(date => locale.date(date, :long)))
      <small>" Everyone has the same bins and hours on {dates}."</small>
    }
    if harvest.unreadable.has("{day.date}") {
      <small>" It would replace the saved day that can't be read."</small>
    }
  </span>
}
