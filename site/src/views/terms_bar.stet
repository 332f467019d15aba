// The terms that apply to everyone on the day. Each is kept when its field is left.
import browser
import widgets/toasts
import ../harvest { Step }
import ../rules/amounts { hours_text }
import ../rules/pay { StandbyMinutes }
import ../rules/tally { Tally }
import ./decimal_hours { point_out_decimals }
import ./typing
import ./undo
import ./undo_keys
import ./unsaved { UnsavedTyping }
import ./words { allowed_rates }

table Quantity | allowed: Str {
  rate         | allowed_rates
  minutes      | "whole minutes from 0 to 60"
  hours        | "whole hours from 1 to 12"
  time         | "a time of up to 12 hours, such as 1:30 or 1.5, or leave it blank"
}

fn Quantity.is_whole(self) -> Bool { self is :minutes | :hours }

// `subject` is what a refusal calls it.
table Setting    | label: Str     | quantity: Quantity | unit: Str | subject: Str {
  floor          | "Hourly floor" | :rate              | ""        | "The hourly floor"
  break_minutes  | "Paid break"   | :minutes           | "min"     | "The paid break"
  break_interval | "For every"    | :hours             | "hours"   | "The time for each break"
  sparse_bonus   | "Sparse bonus" | :rate              | "a bin"   | "The sparse bonus"
  standby        | "Standby"      | :time              | "hours"   | "Standby"
  standby_rate   | "Standby rate" | :rate              | "an hour" | "The standby rate"
}

pub view TermsBar(tally: Tally) {
  var is_typed_in = false

  // This is the fields' key, so a new number draws them afresh, with the day's values.
  var drawing = 0

  // Returns whether that changed the field's text. Only Stet knows how it writes the day's value in
  // the person's language, so there's nothing to compare the text with until it has done so.
  fn take_back(field: HTMLInputElement) -> Bool {
    (id, typed) = (field.id, field.value)
    (@drawing, @is_typed_in) = (@drawing + 1, false)
    await next_draw()
    input_for(id)?.value != typed
  }

  action undo_or_redo(step: Step) {
    queue if running

    field = document.active_element?.as<HTMLInputElement>() else return
    id = field.id
    match typing.effect(:of_day, step, @is_typed_in) {
      // Text that already read as the page writes it wasn't typing after all.
      :take_back => if not await take_back(field) { undo.take_step(step) }
      :take_step => undo.take_step(step)
      :save_and_take_step => {
        field.blur()
        await next_draw()
        undo.take_step(step)
      }
      else => return
    }

    // The next key replaces what's in the field, as it does in a cell.
    Window.focus(id)
    await next_draw()
    if input_for(id) is some(input) { input.select() }
  }

  <div
    key={@drawing}
    class="terms"
    role="group"
    aria-label="Pay terms"
    on.input={@is_typed_in = true}
    on.change={@is_typed_in = false}
    on.keydown.enter={@is_typed_in = false}
    on.focusout={@is_typed_in = false}
    on.keydown={if undo_keys.catch_step(event) is some(step) { undo_or_redo(step) }}
  >
    if @is_typed_in { <UnsavedTyping/> }
    <SettingField
      setting={:floor}
      value={tally.terms.floor}
      on.change={harvest.change(day => day.tally.terms.floor = value)}
    />
    <SettingField
      setting={:break_minutes}
      value={tally.terms.break_minutes}
      on.change={harvest.change(day => day.tally.terms.break_minutes = value)}
    />
    <SettingField
      setting={:break_interval}
      value={tally.terms.break_every_hours}
      on.change={harvest.change(day => day.tally.terms.break_every_hours = value)}
    />
    <SettingField
      setting={:sparse_bonus}
      value={tally.sparse_bonus}
      on.change={harvest.change(day => day.tally.sparse_bonus = value)}
    />
    <SettingField
      setting={:standby}
      autocomplete="off"
      value={standby_text(tally.terms.standby_minutes)}
      on.change={set_standby(value)}
    />
    <SettingField
      setting={:standby_rate}
      value={tally.terms.standby_rate}
      on.change={harvest.change(day => day.tally.terms.standby_rate = value)}
    />
  </div>
}

// Stet can't read or write a time such as 1:30, so standby's field holds text.
fn standby_text(minutes: StandbyMinutes) -> Text {
  if minutes > 0 { hours_text(minutes) } else { "" }
}

fn set_standby(typed: Str) {
  minutes = pay.read_standby(typed) else return refuse(:standby)
  harvest.change(day => day.tally.terms.standby_minutes = minutes)
  point_out_decimals([typed])
}

// Stet reads and writes a number in the person's own language, but would refuse one with only "This
// isn't valid". So the field is in a form that does its own checking.
view SettingField(setting: Setting, ...input) {
  live quantity = setting.quantity

  fn check() {
    input = input_for(setting.name) else return
    if input.check_validity() { return }
    refuse(setting)
    if input.form is some(form) { await form.reset() }
  }

  <form class="term" novalidate on.change={await check()} on.submit={}>
    <label for={setting.name}>{setting.label}</label>
    <div class="input">
      if @quantity == :rate { <span>"$"</span> }
      <input
        id={setting.name}
        class.short={@quantity.is_whole()}
        required={@quantity != :time}
        inputmode={if @quantity.is_whole() { "numeric" } else { "decimal" }}
        ...
      />
      if not setting.unit.is_empty() { <span>{setting.unit}</span> }
    </div>
  </form>
}

fn input_for(id: Str) -> HTMLInputElement? {
  document.get_element_by_id(id)?.as<HTMLInputElement>()
}

fn refuse(setting: Setting) {
  message = "{setting.subject} wasn't changed. Type {setting.quantity.allowed}."
  toasts.show(message, kind: :error, duration: 10s)
}
