// Downloads a backup, or starts to restore one.
import icons { Icon }
import locale
import uploads { FileButton }
import widgets/dialog
import ../books
import ../harvest
import ../rules/backup
import ./dialogs
import ./downloads
import ./restore

pub view BackupDialog() {
  live unsound = harvest.days.filter(day => not backup.is_sound(day)).map(day => day.date).sorted()

  <dialog.Dialog aria-label="Backup" on.close={dialogs.close()}>
    <div class="stack">
      <h2>"Back up or restore"</h2>
      <p>
        "Your days, payments and overtime limits are kept in this browser alone. A backup has all of them, to keep safe or to take to another device."
      </p>
      <p>"Restoring one offers those that aren't here, and leaves those that are."</p>
      if not @unsound.is_empty() {
        dates = locale.list(@unsound.map(date => locale.date(date, :month_and_day)))
        <p class="alert danger">
          "A backup can't be restored until the names on {dates} are put right."
        </p>
      }
      if not harvest.unreadable.is_empty() {
        <p class="alert warning">
          "A backup leaves out {locale.list(harvest.unreadable)}, which can't be read. Restoring one can replace any such day that it has."
        </p>
      }
      if not books.unreadable_payments.is_empty() or not books.unreadable_limits.is_empty() {
        <p class="alert warning">
          "A backup leaves out the payments or limits here that can't be read. Restoring one can replace any that it has."
        </p>
      }
      <div class="row">
        <button
          class="primary"
          disabled={books.shows_sample}
          on.click={downloads.save_backup(harvest.saved_days, books.saved)}
        >
          <Icon name={icons.download}/>"Download a backup"
        </button>
        <FileButton
          accept=".json"
          multiple={false}
          on.files={for file in value { restore.start(file) }}
        >
          "Restore a backup"
        </FileButton>
        <button class="end" on.click={dialogs.close()}>"Close"</button>
      </div>
    </div>
  </dialog.Dialog>
}
