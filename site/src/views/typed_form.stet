// A form in whose fields the keys for Undo and Redo change only that field's own typing.
import browser
import ../harvest { Step }
import ./typing
import ./undo_keys

// The field held `before` when this typing began, and holds `after` with it.
data Typing { field: HTMLInputElement, before: Text, after: Text, is_taken_back: Bool = false }

// This is false once the page has written something else in the field.
fn Typing.is_current(self) -> Bool {
  @field.value == if @is_taken_back { @before } else { @after }
}

pub view TypedForm(children: view(), ...form) {
  // Each field's latest typing.
  var typings: List<Typing> = []

  fn find_focused() -> Size? { @typings.find_where(it => it.field == focused_field()) }

  fn before_input() {
    field = focused_field() else return
    if find_focused() is some(at) {
      if @typings[at].is_current() and not @typings[at].is_taken_back { return }
      @typings.remove(at)
    }

    @typings.push(Typing { field, before: field.value, after: field.value })
  }

  fn after_input() {
    at = find_focused() else return
    if not @typings[at].is_taken_back { @typings[at].after = @typings[at].field.value }
  }

  fn undo_or_redo(step: Step) {
    at = find_focused() else return
    latest = copy @typings[at]
    if not latest.is_current() { return }
    (is_taken_back, text) = match typing.effect(:in_form, step, not latest.is_taken_back) {
      :take_back => (true, latest.before)
      :put_back => (false, latest.after)
      else => return
    }

    @typings[at].is_taken_back = is_taken_back

    // It's entered as typing is, so that a var that's tied to the field follows.
    latest.field.select()
    _ = document.exec_command(:insert_text, text)
  }

  <form
    ...
    on.beforeinput={before_input()}
    on.input={after_input()}
    on.keydown={
      if event.in_text_field and undo_keys.catch_step(event) is some(step) { undo_or_redo(step) }
    }
  >
    children()
  </form>
}

fn focused_field() -> HTMLInputElement? { document.active_element?.as<HTMLInputElement>() }
