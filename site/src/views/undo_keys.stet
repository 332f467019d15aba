// The keys for Undo and Redo. The grid's cells hear them too, since the focus is nearly always in
// one, and widgets/shortcuts would leave these keys to the text field.
import ../harvest

// Returns true if it was one of those keys.
pub fn press(event: KeyEvent) -> ignorable Bool {
  if not (event.ctrl or event.meta) or event.alt { return false }
  match (event.key.lower_ascii()[..], event.shift) {
    ("z", false) => harvest.undo()
    ("z", true) | ("y", false) => harvest.redo()
    else => return false
  }

  event.prevent_default()
  event.stop_propagation()
  true
}
