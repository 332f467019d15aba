// The steps of Undo and Redo, whether a button or a key asks for them.
import widgets/toasts
import ../harvest { Step }
import ./paid_twice
import ./sections

pub fn can_take(step: Step) -> Bool { sections.shows_day() and harvest.has_step(step) }

pub fn take_step(step: Step) {
  // A day that's out of sight is never changed.
  claim before harvest.take_step(_) { last sections.shows_day() returned true }

  if not can_take(step) { return }
  harvest.take_step(step) catch refusal {
    toasts.show("That step is a rename. {paid_twice.explain(refusal)}", kind: :error, duration: 10s)
  }
}
