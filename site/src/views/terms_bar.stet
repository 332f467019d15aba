// The terms that apply to everyone on the day. Each is kept when its field is left.
import ../harvest
import ../rules/tally { Tally }
import ./unsaved { UnsavedTyping }

pub view TermsBar(tally: Tally) {
  var is_typing = false

  <div
    class="terms"
    role="group"
    aria-label="Pay terms"
    on.input={@is_typing = true}
    on.change={@is_typing = false}
    on.focusout={@is_typing = false}
  >
    if @is_typing { <UnsavedTyping/> }
    <div class="term floor">
      <label for="floor">"Hourly floor"</label>
      <div class="input">
        <span>"$"</span>
        <input
          id="floor"
          inputmode="decimal"
          value={tally.terms.floor}
          on.change={harvest.change(day => day.tally.terms.floor = value)}
        />
      </div>
    </div>
    <div class="term">
      <label for="break-minutes">"Paid break"</label>
      <div class="input">
        <input
          id="break-minutes"
          class="short"
          inputmode="numeric"
          value={tally.terms.break_minutes}
          on.change={harvest.change(day => day.tally.terms.break_minutes = value)}
        />
        <span>"min"</span>
      </div>
    </div>
    <div class="term">
      <label for="break-interval">"For every"</label>
      <div class="input">
        <input
          id="break-interval"
          class="short"
          inputmode="numeric"
          value={tally.terms.break_every_hours}
          on.change={harvest.change(day => day.tally.terms.break_every_hours = value)}
        />
        <span>"hours"</span>
      </div>
    </div>
    <div class="term">
      <label for="sparse-bonus">"Sparse bonus"</label>
      <div class="input">
        <span>"$"</span>
        <input
          id="sparse-bonus"
          inputmode="decimal"
          value={tally.sparse_bonus}
          on.change={harvest.change(day => day.tally.sparse_bonus = value)}
        />
        <span>"a bin"</span>
      </div>
    </div>
  </div>
}
