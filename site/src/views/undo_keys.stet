// Which keys ask for Undo and Redo. The page hears them itself, since the focus is nearly always in
// a text field, and widgets/shortcuts would leave these keys to that.
import browser
import ../harvest { Step }

// The browser has one history of typing for the whole page, and plays it back into any field, on
// top of whatever the page has written there since. So it's never used, by key or by menu.
pub fn turn_off_browser_history() {
  document.on_beforeinput(
    event => if event.input_type is "historyUndo" | "historyRedo" { event.prevent_default() },
    capture: true,
  )
}

// Returns the step that this key asks for, if any, and then nothing else hears the key.
pub fn catch_step(event: KeyEvent) -> Step? {
  step = try step_for(event)
  event.prevent_default()
  event.stop_propagation()
  step
}

fn step_for(event: KeyEvent) -> Step? {
  if not (event.ctrl or event.meta) or event.alt { return none }

  // On a keyboard with another alphabet, a shortcut goes by the key's place.
  letter = if event.key.size == 1 { event.key.lower_ascii() } else { event.code }
  match (letter[..], event.shift) {
    ("z" | "KeyZ", false) => :undo
    ("z" | "KeyZ", true) | ("y" | "KeyY", false) => :redo
    else => none
  }
}
