// The dates and days that tests start from. They're all in September 2026, whose 21st is a Monday.
import time { Date }
import ./amounts { Bins, Minutes, Rate }
import ./day { Day }
import ./pay { StandbyMinutes, Terms }
import ./sample
import ./tally { Crew, CrewId, Member, Tally }

pub fn september(number: Int) -> Date { Date.of(2026, 9, number) else panic("that's a date") }

pub fn sample_day(number: Int) -> Day { sample.day(september(number)) }

// Everyone picks alone, at $30 a bin and with a floor of $18.
pub fn day_of(number: Int, lines: List<(Text, Bins, Minutes)>) -> Day {
  var tally = Tally { terms: Terms { floor: 18 } }
  block = tally.add_block("Gala", 30, false)
  for i, (name, bins, minutes) in lines {
    tally.crews.push(Crew { id: CrewId(i), members: [Member { name }] })
    tally.set_bins(CrewId(i), block, bins)
    tally.set_minutes(CrewId(i), name, block, minutes)
  }

  Day { date: september(number), tally }
}

// Kai makes $187.50, and Noor $150.00 with her top-up.
pub fn usual_day(number: Int) -> Day { day_of(number, [("Kai", 6, 480), ("Noor", 4, 480)]) }

// The usual day, from Monday to Saturday.
pub fn usual_days() -> List<Day> { List.filled_by(6, i => usual_day(21 + i)) }

// One picker has Kai's week, under one name until Wednesday and another after it.
pub fn respelled_week(first: Str, second: Str) -> List<Day> {
  List.filled_by(6, i => day_of(21 + i, [(if i < 3 { first } else { second }, 6, 480)]))
}

pub fn with_standby(take day: Day, minutes: StandbyMinutes, rate: Rate) -> Day {
  day.tally.terms = Terms { ..day.tally.terms, standby_minutes: minutes, standby_rate: rate }
  day
}
