// Tells the supervisor when what she types isn't being saved, or would correct a paid week.
import icons { Icon }
import locale
import ../books
import ../harvest
import ./dialogs

pub view Banners() {
  if harvest.cannot_save or books.cannot_save {
    <p class="alert danger" role="alert">
      "This browser isn't saving your changes. They'll be lost when the page closes."
    </p>
  }
  if not harvest.unreadable.is_empty() {
    <p class="alert warning">
      "What's saved for {locale.list(harvest.unreadable)} can't be read, and has been left as it is."
    </p>
  }
  for week in books.unreadable_limits key week {
    <p class="alert warning">
      "The overtime limit for the week of {locale.date(week, :long)} can't be read. Set it again on the Payday tab."
    </p>
  }
  if not harvest.is_sample and not books.saved.payouts_for(harvest.day.date.monday()).is_empty() {
    <p class="alert paid-week">
      "A payment has been recorded for this day's week. If you change the day, Payday will show who's due more or overpaid."
    </p>
  }
  if harvest.is_sample {
    <div class="sample">
      <Icon name={icons.sprout}/>
      <p>
        <b>"This is a sample day."</b>
        " Change any number to see the pay follow. Nothing here is saved."
      </p>
      <button class="primary" on.click={dialogs.open(:new_day)}>"Start your own tally"</button>
    </div>
  }
}
