// The days that are saved in this browser, and the one that's open. Until there are any, a sample
// stands in, and that's never saved.
import locale
import storage
import time { Date }
import extra/undo { History }
import ./books
import ./rules/corrections
import ./rules/day { Day }
import ./rules/restoring { Offers }
import ./rules/sample

// Each day is saved under its date. Undo mustn't erase what another tab has done.
live saved = storage.records<Day>("days", shows_notice: false, on.outside_change: @history.clear())
live last_opened = storage.slot("open-day", "", area: :tab, shows_notice: false)

var sample_day = sample.day(today())
var history = History<Day>.new(max_steps: 200)

pub live is_loading = @saved.is_loading
pub live is_sample = @saved.all.is_empty()
pub live cannot_save = @saved.is_unavailable or @saved.has_failed
pub live unreadable = @saved.unreadable
pub live unreadable_dates = @unreadable.filter_map(key => Date.parse(key))

pub live dates = @saved.all.map((_, it) => it.date).sorted()
live latest = if @dates.last() is some(date) { "{date}" } else { "" }
pub live day: Day = @saved.all.get(@last_opened.value) else @saved.all.get(@latest) else @sample_day
pub live slips = @day.slips()
pub live saved_days = @saved.all.values()
pub live days: List<Day> = if @is_sample { [@sample_day] } else { @saved_days }

// The latest day is only where a tab starts. It stays on that day if another tab adds a later one.
task stay_on_day {
  run while not @is_sample
  restart on @day.date

  open(@day.date)
}

pub fn today() -> Date { locale.local_date(Clock.now()) else time.date(Clock.now()) }

pub fn open(date: Date) {
  if "{date}" == @last_opened.value or not @dates.has(date) { return }
  @last_opened.set("{date}")
  @history.clear()
}

// A day that can't be read counts, so that nothing is saved over it.
pub fn has_day(date: Date) -> Bool { @dates.has(date) or @unreadable.has("{date}") }

// Returns false if there's a day with that date already.
pub fn add_day(new_day: Day) -> Bool {
  if has_day(new_day.date) { return false }
  @saved.set("{new_day.date}", new_day)
  @last_opened.set("{new_day.date}")
  @history.clear()
  true
}

// Adds the ticked days that still aren't here, and returns how many that was.
pub fn restore(offers: Offers) -> Int {
  missing = offers.days_to_add(@saved_days)
  for it in missing { @saved.set("{it.date}", it) }
  @history.clear()
  missing.size
}

pub fn remove_day(date: Date) {
  @saved.remove("{date}")
  @history.clear()
}

// Gives the open day another date, unless that has a day already.
pub fn move_day(to: Date) -> Bool {
  from = copy @day.date
  if to == from { return true }
  if has_day(to) { return false }
  moved = Day { ..@day, date: to }
  check_move(moved)
  _ = add_day(moved)
  remove_day(from)
  true
}

// Returns false if the name is blank or someone else's.
pub fn rename_picker(name: Str, new_name: Str) -> Bool {
  change(day => {
    is_renamed = day.tally.rename_picker(name, new_name)
    check_move(day)
    is_renamed
  })
}

// Fails if giving the open day this date or these names would have the same work paid twice.
fn check_move(moved: Day) {
  corrections.check_move(@day, moved, @saved_days, books.saved)
}

// Changes the open day, as one step for Undo. If `make_change` fails, nothing changes.
pub fn change<R: Owned, E>(make_change: fn(edit Day) -> R fails E) -> R fails E {
  var changed = copy @day
  answer = make_change(edit changed)
  if changed != @day {
    @history.record(@day)
    save(changed)
  }

  answer
}

pub type Step = undo | redo

pub fn has_step(step: Step) -> Bool {
  if step == :undo { @history.can_undo() } else { @history.can_redo() }
}

// A step that renames someone is refused just as that rename would be.
pub fn take_step(step: Step) {
  var changed = copy @day
  if not move_history(step, edit changed) { return }
  if corrections.is_rename(@day, changed) {
    check_move(changed) catch refusal {
      _ = move_history(if step == :undo { :redo } else { :undo }, edit changed)
      fail refusal
    }
  }

  save(changed)
}

fn move_history(step: Step, edit changed: Day) -> Bool {
  if step == :undo { @history.undo(edit changed) } else { @history.redo(edit changed) }
}

fn save(take changed: Day) {
  if @is_sample { @sample_day = changed } else { @saved.set("{changed.date}", changed) }
}
