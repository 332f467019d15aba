import widgets/dialog
import ./dialogs
import ./unsaved { UnsavedTyping }

// `problem` says why the form was refused. `other_buttons` go opposite the two usual ones.
pub view FormDialog(
  title: Str,
  submit_label: Str,
  problem: Text?,
  on.submit,
  children: view(),
  other_buttons: view(),
) {
  var is_typed_in = false

  <dialog.AlertDialog aria-label={title} on.close={dialogs.close()}>
    <form on.input={@is_typed_in = true} on.submit={on.submit()}>
      if @is_typed_in { <UnsavedTyping/> }
      <h2>{title}</h2>
      children()
      if problem is some(message) { <p class="alert danger" role="alert">{message}</p> }
      <footer class="row">
        other_buttons()
        <button type="button" class="end" on.click={dialogs.close()}>"Cancel"</button>
        <button class="primary">{submit_label}</button>
      </footer>
    </form>
  </dialog.AlertDialog>
}
