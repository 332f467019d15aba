// The day that's open. Other files change it only through `change`.
import locale
import time
import ./rules/day { Day }
import ./rules/sample

pub var day = sample.day(today())

pub live slips = @day.slips()

pub fn today() -> time.Date { locale.local_date(Clock.now()) else time.date(Clock.now()) }

// If `make_change` fails, nothing changes.
pub fn change<R: Owned, E>(make_change: fn(edit Day) -> R fails E) -> R fails E {
  var changed = copy @day
  answer = make_change(edit changed)
  @day = changed
  answer
}
