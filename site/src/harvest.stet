// The day that's open. Other files change it only through `change`.
import locale
import time
import extra/undo { History }
import ./rules/day { Day }
import ./rules/sample

pub var day = sample.day(today())
var history = History<Day>.new(max_steps: 200)

pub live slips = @day.slips()
pub live can_undo = @history.can_undo()
pub live can_redo = @history.can_redo()

pub fn today() -> time.Date { locale.local_date(Clock.now()) else time.date(Clock.now()) }

// If `make_change` fails, nothing changes.
pub fn change<R: Owned, E>(make_change: fn(edit Day) -> R fails E) -> R fails E {
  var changed = copy @day
  answer = make_change(edit changed)
  if changed != @day {
    @history.record(@day)
    @day = changed
  }

  answer
}

pub fn undo() { @history.undo(edit @day) }

pub fn redo() { @history.redo(edit @day) }
