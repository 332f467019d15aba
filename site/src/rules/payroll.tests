import ./amounts { Bins, Rate }
import ./example_days { day_of, with_standby }
import ./pay { Terms }
import ./tally { Member }

// Ana picks Gala alone in the morning, and the sparse Fuji with Bo after lunch.
fn mixed_day(floor: Rate) -> Tally {
  var tally = Tally { terms: Terms { floor } }
  gala = tally.add_block("Gala", 28, false)
  fuji = tally.add_block("Fuji", 30, true)
  tally.add_pickers(["Ana"])
  tally.set_bins(1, gala, 5)
  tally.set_minutes(1, "Ana", gala, 240)
  tally.add_team(["Ana", "Bo"])
  tally.set_bins(2, fuji, 5)
  tally.set_minutes(2, "Ana", fuji, 240)
  tally.set_minutes(2, "Bo", fuji, 360)
  tally
}

test "someone on two lines gets one slip, and the floor is for their whole day" {
  [ana, bo] = slips(mixed_day(18)) else panic("there are two pickers")

  // Her two Fuji bins come to $17.50 an hour, but the Gala lifts her day over the floor.
  expect (ana.picker, ana.bins(), ana.pay.piece, ana.pay.top_up) == ("Ana", 7, 210, 0)
  expect (ana.pay.breaks, ana.pay.total) == (8.75, 218.75)
  expect (bo.picker, bo.bins(), bo.pay.piece, bo.pay.top_up) == ("Bo", 3, 105, 3)
  expect (bo.pay.breaks, bo.pay.total) == (3, 111)
}

test "a teammate's top-up costs a picker nothing" {
  (before, after) = (slips(mixed_day(17)), slips(mixed_day(26)))
  expect before[1].pay.top_up == 0 and after[1].pay.top_up == 51
  expect after[0].pay.total == before[0].pay.total
}

test "someone on two lines gets standby once, and it doesn't change how bins are shared" {
  var tally = day_of(24, [("Kai", 3, 180)]).tally
  tally.add_team(["Kai", "Noor"])
  pair = tally.crews[1].id
  tally.set_bins(pair, 1, 12)
  tally.set_minutes(pair, "Kai", 1, 300)
  tally.set_minutes(pair, "Noor", 1, 180)
  expect slips(tally).map(it => (it.bins(), it.pay.total)) == [(10.5, 328.13), (4.5, 142.50)]
  tally.terms.standby_minutes = 60
  expect slips(tally).map(it => (it.bins(), it.pay.total)) == [(10.5, 343.13), (4.5, 157.50)]
}

test "nobody gets standby without hours, even if they have bins" {
  day = with_standby(day_of(24, [("Kai", 0, 1), ("Noor", 0, 0), ("Yan", 2, 0)]), 90, 15)
  expect day.slips().map(it => (it.pay.standby_minutes, it.pay.standby))
    == [(90, 22.50), (0, 0), (0, 0)]
}

test "a picker whom an old day spells in several ways gets standby once" {
  day = with_standby(day_of(24, [("KAI", 1, 0), ("Kai", 3, 60), ("kai", 3, 60)]), 60, 15)
  expect day.slips().map(it => it.pay.total) == [30, 105, 90]
}

test "an empty tally has no slips" {
  expect slips(Tally { terms: Terms { floor: 18 } }).is_empty()
}

type Person = ana | bo | cy
data Line { people: List<(Person, Minutes)>, bins: Bins }

// This model uses floats and knows nothing of rounding, so it may be off by a cent for each line.
test "piece pay matches a plain model" (lines: List<Line>, rate: Rate, floor: Rate) {
  var tally = Tally { terms: Terms { floor } }, expected = Map<Text, F64>()
  block = tally.add_block("Gala", rate, false)
  for i, line in lines {
    if line.people.is_empty() { continue }
    members = line.people.map(((who, time)) => Member {
      name: who.name,
      minutes: Map.of([time], it => (block, it)),
    })

    tally.crews.push(Crew { id: CrewId(i), members, bins: Map.of([line.bins], it => (block, it)) })
    all_time = line.people.sum(((_, time)) => Int(time))
    for (who, time) in line.people {
      part = if all_time > 0 { F64(time) / F64(all_time) } else { 1.0 / F64(line.people.size) }
      expected.get_or_insert(who.name, 0.0) += part * F64(line.bins) * F64(rate)
    }
  }

  found = slips(tally)
  expect found.map(slip => slip.picker) == expected.keys()
  for slip in found {
    expect (F64(slip.pay.piece) - expected[slip.picker]).abs() < 0.01 * F64(slip.shares.size)
  }
}
