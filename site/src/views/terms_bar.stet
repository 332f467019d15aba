// The terms that apply to everyone on the day. Each is kept when its field is left.
import browser
import widgets/toasts
import ../harvest { Step }
import ../rules/amounts { hours_text }
import ../rules/pay { StandbyMinutes }
import ../rules/tally { Tally }
import ./entry
import ./undo
import ./undo_keys
import ./unsaved { UnsavedTyping }
import ./words { allowed_rates }

pub view TermsBar(tally: Tally) {
  var is_typing = false

  // Drawing the fields afresh drops any typing, and shows the day's values again.
  var drawing = 0

  // Undo takes back any typing first. Redo saves it first, as a click on its button does.
  action undo_or_redo(step: Step) {
    queue if running

    field = document.active_element?.as<HTMLInputElement>() else return
    (id, typed) = (field.id, field.value)
    if step == :redo {
      if not undo.can_take(step) { return }
      field.blur()
      await next_draw()
    } else if @is_typing {
      (@drawing, @is_typing) = (@drawing + 1, false)
      await next_draw()
    }

    if step == :redo or input_for(id)?.value == typed { undo.take_step(step) }
    Window.focus(id)
    await next_draw()
    if input_for(id) is some(input) { input.select() }
  }

  <div
    key={@drawing}
    class="terms"
    role="group"
    aria-label="Pay terms"
    on.input={@is_typing = true}
    on.change={@is_typing = false}
    on.keydown.enter={@is_typing = false}
    on.focusout={@is_typing = false}
    on.keydown={if undo_keys.catch_step(event) is some(step) { undo_or_redo(step) }}
  >
    if @is_typing { <UnsavedTyping/> }
    <Term field="floor" name="The hourly floor" allowed={allowed_rates}>
      <label for="floor">"Hourly floor"</label>
      <div class="input">
        <span>"$"</span>
        <input
          id="floor"
          required
          inputmode="decimal"
          value={tally.terms.floor}
          on.change={harvest.change(day => day.tally.terms.floor = value)}
        />
      </div>
    </Term>
    <Term field="break-minutes" name="The paid break" allowed="whole minutes from 0 to 60">
      <label for="break-minutes">"Paid break"</label>
      <div class="input">
        <input
          id="break-minutes"
          class="short"
          required
          inputmode="numeric"
          value={tally.terms.break_minutes}
          on.change={harvest.change(day => day.tally.terms.break_minutes = value)}
        />
        <span>"min"</span>
      </div>
    </Term>
    <Term field="break-interval" name="The time for each break" allowed="whole hours from 1 to 12">
      <label for="break-interval">"For every"</label>
      <div class="input">
        <input
          id="break-interval"
          class="short"
          required
          inputmode="numeric"
          value={tally.terms.break_every_hours}
          on.change={harvest.change(day => day.tally.terms.break_every_hours = value)}
        />
        <span>"hours"</span>
      </div>
    </Term>
    <Term field="sparse-bonus" name="The sparse bonus" allowed={allowed_rates}>
      <label for="sparse-bonus">"Sparse bonus"</label>
      <div class="input">
        <span>"$"</span>
        <input
          id="sparse-bonus"
          required
          inputmode="decimal"
          value={tally.sparse_bonus}
          on.change={harvest.change(day => day.tally.sparse_bonus = value)}
        />
        <span>"a bin"</span>
      </div>
    </Term>
    <StandbyTime minutes={tally.terms.standby_minutes}/>
    <Term field="standby-rate" name="The standby rate" allowed={allowed_rates}>
      <label for="standby-rate">"Standby rate"</label>
      <div class="input">
        <span>"$"</span>
        <input
          id="standby-rate"
          required
          inputmode="decimal"
          value={tally.terms.standby_rate}
          on.change={harvest.change(day => day.tally.terms.standby_rate = value)}
        />
        <span>"an hour"</span>
      </div>
    </Term>
  </div>
}

view StandbyTime(minutes: StandbyMinutes) {
  <div class="term">
    <label for="standby">"Standby"</label>
    <div class="input">
      <input
        id="standby"
        inputmode="decimal"
        autocomplete="off"
        value={if minutes > 0 { hours_text(minutes) } else { "" }}
        on.change={set_standby(value)}
      />
      <span>"hours"</span>
    </div>
  </div>
}

fn set_standby(typed: Str) {
  minutes = pay.read_standby(typed) else return refuse(
    "Standby",
    "a time of up to 12 hours, such as 1:30 or 1.5, or leave it blank",
  )

  harvest.change(day => day.tally.terms.standby_minutes = minutes)
  entry.point_out_decimals([typed])
}

// `field` is the id of the input among `children`. Stet reads that in the person's own language,
// but would only say "This isn't valid", so it's put in a form that does its own checking.
view Term(field: HtmlName, name: Str, allowed: Str, children: view()) {
  fn check() {
    input = input_for(field) else return
    if input.check_validity() { return }
    refuse(name, allowed)
    if input.form is some(form) { await form.reset() }
  }

  <form class="term" novalidate on.change={await check()} on.submit={}>children()</form>
}

fn input_for(id: Str) -> HTMLInputElement? {
  document.get_element_by_id(id)?.as<HTMLInputElement>()
}

fn refuse(name: Str, allowed: Str) {
  toasts.show("{name} wasn't changed. Type {allowed}.", kind: :error, duration: 10s)
}
