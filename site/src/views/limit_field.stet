// A week's overtime limit, which is kept when its field is left.
import time { Date }
import widgets/toasts
import ../books
import ../harvest { Step }
import ../rules/overtime
import ./typing
import ./undo_keys
import ./unsaved { UnsavedTyping }

pub view LimitField(week: Date) {
  live saved = if books.current.limit(week) is :hours(hours) { "{hours}" } else { "" }
  live draft = typing.draft(@saved)

  // Retyping the limit that the week follows makes it the week's own, so this can't wait for a
  // change.
  fn keep() {
    typed = @draft.close() else return
    limit = overtime.read_limit(typed) else {
      toasts.show(
        "“{typed}” can't be a limit. Type whole hours from 1 to 168, or leave it blank for no limit.",
        kind: :error,
        duration: 10s,
      )
      return
    }

    books.set_limit(week, limit)
  }

  // For the same reason, text that reads as the saved limit does is still typing.
  fn undo_or_redo(step: Step) {
    if typing.effect(:limit, step, @draft.is_open()) == :take_back { @draft.close() }
  }

  <div class="row limit">
    <label for="limit">"Overtime limit"</label>
    <div class="input">
      <input
        id="limit"
        inputmode="numeric"
        autocomplete="off"
        placeholder="None"
        value={@draft.text}
        on.input={@draft.set(value)}
        on.keydown={if undo_keys.catch_step(event) is some(step) { undo_or_redo(step) }}
        on.keydown.enter={keep()}
        on.blur={keep()}
      />
      <span>"hours"</span>
    </div>
    <small class="muted">
      if not books.current.has_own_limit(week) { "It follows the week before until you set it. " }
      "Leave it blank for no limit."
    </small>
    if @draft.is_open() { <UnsavedTyping/> }
  </div>
}
