import widgets/dialog
import ../harvest
import ./dialogs
import ./typed_form { TypedForm }
import ./unsaved { UnsavedTyping }

// `problem` says why the form was refused. `other_buttons` go opposite the two usual ones.
pub view FormDialog(
  title: Str,
  submit_label: Str,
  problem: Text?,
  on.submit,
  children: view(),
  other_buttons: view(),
) {
  var is_typed_in = false
  var seen = copy harvest.day
  var was_stale = false

  // The fields still hold what they started with, which may be what another tab has replaced.
  fn submit() {
    @was_stale = harvest.day != @seen
    if @was_stale { @seen = harvest.day } else { on.submit() }
  }

  <dialog.AlertDialog aria-label={title} on.close={dialogs.close()}>
    // Each form says for itself what's allowed, where Stet would only say "This isn't valid."
    <TypedForm novalidate on.input={@is_typed_in = true} on.submit={submit()}>
      if @is_typed_in { <UnsavedTyping/> }
      <h2>{title}</h2>
      children()
      if @was_stale {
        <p class="alert warning" role="alert">
          "Another tab has changed this day, and this form could undo that. Cancel to look first, or press {submit_label} again to go on."
        </p>
      } else if problem is some(message) {
        <p class="alert danger" role="alert">{message}</p>
      }
      <footer class="row">
        other_buttons()
        <button type="button" class="end" on.click={dialogs.close()}>"Cancel"</button>
        <button class="primary">{submit_label}</button>
      </footer>
    </TypedForm>
  </dialog.AlertDialog>
}
