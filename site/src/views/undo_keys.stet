// The keys for Undo and Redo. The grid's cells hear them too, since the focus is nearly always in
// one, and widgets/shortcuts would leave these keys to the text field.
import widgets/toasts
import ../harvest { Step }
import ./paid_twice

// Returns true if it was one of those keys.
pub fn press(event: KeyEvent) -> ignorable Bool {
  if not (event.ctrl or event.meta) or event.alt { return false }
  match (event.key.lower_ascii()[..], event.shift) {
    ("z", false) => take_step(:undo)
    ("z", true) | ("y", false) => take_step(:redo)
    else => return false
  }

  event.prevent_default()
  event.stop_propagation()
  true
}

pub fn take_step(step: Step) {
  harvest.take_step(step) catch refusal {
    toasts.show("That step is a rename. {paid_twice.explain(refusal)}", kind: :error, duration: 10s)
  }
}
