import icons { Icon }
import locale
import uploads { FileButton }
import widgets/dialog
import widgets/toasts
import ../harvest
import ../rules/backup
import ./dialogs
import ./downloads

pub view BackupDialog() {
  live unsound = harvest.days.filter(day => not backup.is_sound(day)).map(day => day.date).sorted()

  <dialog.Dialog aria-label="Backup" on.close={dialogs.close()}>
    <div class="stack">
      <h2>"Back up or restore"</h2>
      <p>
        "Your days are kept in this browser alone. A backup has all of them, to keep safe or to take to another device."
      </p>
      <p>"Restoring one adds the days that aren't here, and leaves those that are."</p>
      if not @unsound.is_empty() {
        dates = locale.list(@unsound.map(date => locale.date(date, :month_and_day)))
        <p class="alert danger">
          "A backup can't be restored until the names on {dates} are put right."
        </p>
      }
      if not harvest.unreadable.is_empty() {
        <p class="alert warning">
          "A backup leaves out {locale.list(harvest.unreadable)}, which can't be read. Restoring one replaces any such day that it has."
        </p>
      }
      <div class="row">
        <button
          class="primary"
          disabled={harvest.is_sample}
          on.click={downloads.save_backup(harvest.days)}
        >
          <Icon name={icons.download}/>"Download a backup"
        </button>
        <FileButton accept=".json" multiple={false} on.files={for file in value { restore(file) }}>
          "Restore a backup"
        </FileButton>
        <button class="end" on.click={dialogs.close()}>"Close"</button>
      </div>
    </div>
  </dialog.Dialog>
}

action restore(file: File) {
  queue if running

  days = backup.read_days(await Files.read_text(file) else "") else {
    toasts.show(
      "That file isn't a backup from this page, or it's damaged. Nothing was restored.",
      kind: :error,
    )
    return
  }

  added = harvest.restore(days)
  left = if added < days.size {
    ", and left the {days.size - added} that you already had"
  } else {
    ""
  }

  toasts.show("Restored {added.with_noun("day", "days")}{left}.", kind: :success)
  dialogs.close()
}
