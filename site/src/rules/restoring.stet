// Which of a backup's days a restore adds. `here` is always the saved days that can be read.
import time { Date }
import ./amounts { BinShare }
import ./day { Day }
import ./tally { name_key }

// `same_as` has the dates of the days here that this may be a copy of, from before a change of
// date.
pub data Offer { day: Day, same_as: List<Date>, is_ticked: Bool }

// Returns the days that a restore would add, by date.
pub fn offers(backed_up: [Day], here: [Day]) -> List<Offer> {
  claim is_permutation(
    result.map(offer => offer.day),
    backed_up.filter(day => here.all(other => other.date != day.date)),
  )

  missing = backed_up.filter(day => here.all(other => other.date != day.date))
  if missing.is_empty() { return [] }
  known = here.sorted_by(day => day.date).map(day => (day.date, work_by_picker(day)))
  missing.sorted_by(day => day.date).map(day => offer_for(day, known))
}

// Another tab may have added a day since the offers were made, so their dates are checked again.
pub fn to_add(offered: [Offer], here: [Day]) -> List<Day> {
  // No day that's here is replaced, and none is added that wasn't ticked.
  claim every day in result {
    here.all(other => other.date != day.date)
      and offered.any(offer => offer.is_ticked and offer.day == day)
  }

  // Every other ticked day is added.
  claim every offer in offered {
    if offer.is_ticked {
      result.has(offer.day) or here.any(other => other.date == offer.day.date)
    }
  }

  offered
    .filter(offer => offer.is_ticked and here.all(other => other.date != offer.day.date))
    .map(offer => offer.day)
}

// The bins and minutes of everyone who has any, under the key of their name.
type Work = Map<Text, (BinShare, Int)>

fn offer_for(day: Day, known: [(Date, Work)]) -> Offer {
  claim identical(result.day, day)

  work = work_by_picker(day)
  same_as = known.filter(((_, other)) => not work.is_empty() and other == work).map(it => it.0)
  Offer { day, is_ticked: same_as.is_empty(), same_as }
}

fn work_by_picker(day: Day) -> Work {
  var work: Work = Map()
  for slip in day.slips().filter(it => it.bins() > 0 or it.pay.work_minutes > 0) {
    edit own = work.get_or_insert(name_key(slip.picker), (0, 0))
    own.0 += slip.bins()
    own.1 += slip.pay.work_minutes
  }

  work
}
