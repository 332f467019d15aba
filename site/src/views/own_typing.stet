// Takes back what was typed in a field, and puts it back, without touching any other field.
import browser
import ../harvest { Step }
import ./undo_keys

// The field held `before` when this typing began, and holds `after` with it.
data Typing { field: HTMLInputElement, before: Text, after: Text, is_taken_back: Bool = false }

// This is false once the page has written something else in the field.
fn Typing.is_current(self) -> Bool {
  @field.value == if @is_taken_back { @before } else { @after }
}

pub fn focused_field() -> HTMLInputElement? { document.active_element?.as<HTMLInputElement>() }

// The latest typing in each of some fields. Each of its functions is about the one with the focus.
pub helper typing_record() {
  var all: List<Typing> = []

  pub live has_changes = @all.any(it => not it.is_taken_back and it.after != it.before)

  fn position() -> Size? { @all.find_where(it => it.field == focused_field()) }

  pub fn before_input() {
    field = focused_field() else return
    if position() is some(at) {
      if @all[at].is_current() and not @all[at].is_taken_back { return }
      @all.remove(at)
    }

    @all.push(Typing { field, before: field.value, after: field.value })
  }

  pub fn after_input() {
    at = position() else return
    if not @all[at].is_taken_back { @all[at].after = @all[at].field.value }
  }

  // Returns false if there's nothing to take back, or to put back.
  pub fn take_step(step: Step) -> ignorable Bool {
    at = position() else return false
    typing = copy @all[at]
    is_undo = step == :undo
    if not typing.is_current() or typing.is_taken_back == is_undo or typing.before == typing.after {
      return false
    }

    @all[at].is_taken_back = is_undo

    // It's entered as typing is, so that a var that's tied to the field follows.
    typing.field.select()
    _ = document.exec_command(:insert_text, if is_undo { typing.before } else { typing.after })
    true
  }

  pub fn forget() { @all = [] }
}

// In this form's fields, the keys for Undo and Redo change only that field's own typing.
pub view TypedForm(children: view(), ...form) {
  live typing = typing_record()

  <form
    ...
    on.beforeinput={@typing.before_input()}
    on.input={@typing.after_input()}
    on.keydown={
      if event.in_text_field and undo_keys.catch_step(event) is some(step) {
        @typing.take_step(step)
      }
    }
  >
    children()
  </form>
}
