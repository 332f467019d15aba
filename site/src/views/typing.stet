// What the keys for Undo and Redo do in a field. Its typing is the text that hasn't been saved yet.
//
// Every difference between fields that's a rule is in the table below. How a field takes its typing
// back depends only on who holds the text:
// - The page holds a cell's and the overtime limit's, in a `draft`, and drops it.
// - Stet holds a setting's, to read it in the person's language, so `TermsBar` draws it afresh.
// - A form's fields change their vars at each key, so `TypedForm` remembers what they had before.
import ../harvest { Step }
import ./undo

// The cells and the settings are `of_day`. A receipt's fields are `in_form`.
pub type Field = of_day | limit | in_form

// Typing is taken back, or put back, all at once.
pub type Effect = take_back | put_back | take_step | save_and_take_step | nothing

table rules(field: Field, step: Step, has_typing: Bool, can_take_step: Bool) -> Effect {
  _        | :undo | true  | _    => :take_back
  :of_day  | :undo | false | _    => :take_step
  // A click on Redo saves the typing too, since it leaves the field.
  :of_day  | :redo | _     | true => :save_and_take_step
  :in_form | :redo | false | _    => :put_back
  _        | _     | _     | _    => :nothing
}

pub fn effect(field: Field, step: Step, has_typing: Bool) -> Effect {
  rules(field, step, has_typing, undo.can_take(step))
}

// The text of a field that shows `saved` until it's typed in.
pub helper draft(saved: Str) {
  var typed: Text? = none
  pub live text = @typed else saved

  pub fn is_open() -> Bool { @typed is not none }

  pub fn differs() -> Bool { @text != saved }

  pub fn set(take text: Text) { @typed = text }

  // Shows what's saved again, and returns what was typed.
  pub fn close() -> ignorable Text? { @typed.take() }
}
