// The forms that start a day and change its date.
import locale
import time { Date }
import ../harvest
import ../rules/amounts { Rate }
import ../rules/day { Day }
import ../rules/pay { Terms }
import ../rules/tally { Tally }
import ./dialogs
import ./form_dialog { FormDialog }
import ./paid_twice
import ./sections
import ./words { allowed_rates }

// `pattern` is a day whose people, blocks and terms can be carried over.
pub view NewDayForm(pattern: read Day?) {
  var date: Date? = first_free_date()
  var floor: Rate? = pattern?.tally.terms.floor
  var carries_over = true
  var problem: Text? = none

  fn start() {
    chosen = copy (@date else return refuse("Choose a date."))
    new_floor = copy (@floor else return refuse(
      "Enter the least that anyone may be paid for an hour. Type {allowed_rates}."
    ))
    var new_tally = Tally { terms: Terms { floor: new_floor } }
    if @carries_over and pattern is some(earlier) {
      new_tally = earlier.tally.cleared()
      new_tally.terms.floor = new_floor
    }

    if not harvest.add_day(Day { date: chosen, tally: new_tally }) {
      return refuse(already_there(chosen))
    }

    sections.open(:tally)
    dialogs.close()
  }

  fn refuse(message: Str) { @problem = message }

  <FormDialog title="Start a day" submit_label="Start" problem={@problem} on.submit={start()}>
    <label>"Date" <input type="date" value={edit @date}/></label>
    <label>
      "Hourly floor for the day"
      <input autofocus inputmode="decimal" value={edit @floor}/>
    </label>
    <p class="muted">"Anyone whose bins pay less than this is topped up to it."</p>
    if pattern is some(earlier) {
      <label>
        <input type="checkbox" checked={edit @carries_over}/>
        "Keep the pickers, teams, blocks and rates of {locale.date(earlier.date, :month_and_day)}"
      </label>
    }
  </FormDialog>
}

pub view DateForm(current: Date) {
  var date: Date? = current
  var problem: Text? = none

  fn save() {
    chosen = copy (@date else return refuse("Choose a date."))
    is_moved = harvest.move_day(chosen) catch refusal { return refuse(paid_twice.explain(refusal)) }
    if is_moved { dialogs.close() } else { refuse(already_there(chosen)) }
  }

  fn refuse(message: Str) { @problem = message }

  <FormDialog
    title="Change this day's date"
    submit_label="Save"
    problem={@problem}
    on.submit={save()}
  >
    <label>"Date" <input autofocus type="date" value={edit @date}/></label>
  </FormDialog>
}

fn first_free_date() -> Date? {
  var date = harvest.today()
  while harvest.has_day(date) { date = try date.plus_days(1) }
  date
}

fn already_there(date: Date) -> Text { "There's already a tally for {locale.date(date, :long)}." }
