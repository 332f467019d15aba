// A made-up day for the first visit. It has a pair, a team of three, a sparse block whose rate is
// too low, and a bin that the shed didn't get.
import time
import ./amounts { Bins, Minutes }
import ./day { Day }
import ./pay { Terms }
import ./tally { BlockId, Tally }

pub fn day(date: time.Date) -> Day {
  var tally = Tally { terms: Terms { floor: 18.50 } }
  gala = tally.add_block("Gala North", 28, false)
  honey = tally.add_block("Honeycrisp", 42, false)
  fuji = tally.add_block("Old Fuji", 26, true)

  add_line(edit tally, ["Ana Ruiz"], [(gala, 5, [240]), (honey, 3, [240])])
  add_line(edit tally, ["Tomás Vega"], [(gala, 6, [300]), (fuji, 2, [180])])
  add_line(edit tally, ["Mei Lin"], [(gala, 3, [210]), (fuji, 2, [270])])
  add_line(edit tally, ["Devon Clarke"], [(fuji, 4, [480])])
  add_line(edit tally, ["Sione Tui"], [(honey, 3, [270])])
  add_line(edit tally, ["Luis Ortega", "Marta Ortega"], [(gala, 11, [480, 450])])
  add_line(
    edit tally,
    ["Priya Nair", "Joel Baptiste", "Sione Tui"],
    [(honey, 4, [300, 240, 0]), (fuji, 5, [180, 180, 180])],
  )

  var sample = Day { date, tally }
  sample.add_receipt("4471", gala, 16)
  sample.add_receipt("4472", honey, 9)
  sample.add_receipt("4475", fuji, 13)
  sample.add_receipt("4476", gala, 9)
  sample
}

fn add_line(edit tally: Tally, names: List<Text>, work: List<(BlockId, Bins, List<Minutes>)>) {
  tally.add_team(names)
  crew = tally.crews[tally.crews.size - 1].id
  for (block, bins, times) in work {
    tally.set_bins(crew, block, bins)
    for i, name in names { tally.set_minutes(crew, name, block, times[i]) }
  }
}
