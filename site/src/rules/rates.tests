import decimal
import ./amounts { Bins, Minutes }
import ./pay { Terms }
import ./tally { CrewId, Member }

// Each picker is alone in one block for eight hours, which is $144 at the floor.
fn picked(rate: Rate, is_sparse: Bool, counts: [Bins]) -> Tally {
  var tally = Tally { terms: Terms { floor: 18 } }
  block = tally.add_block("Gala", rate, is_sparse)
  for i, bins in counts {
    tally.add_pickers(["P{i}"])
    tally.set_bins(tally.crews[i].id, block, bins)
    tally.set_minutes(tally.crews[i].id, "P{i}", block, 480)
  }

  tally
}

fn is_flagged(tally: Tally) -> Bool { is_too_low(tally, tally.blocks[0]) }

fn suggestion(tally: Tally) -> Rate? { with_fair_rate(tally, tally.blocks[0])?.rate }

test "a rate is too low when more than half are under the floor" {
  expect is_flagged(picked(24, false, [5, 5, 20]))
  expect not is_flagged(picked(24, false, [5, 5, 7, 7]))
  expect not is_flagged(picked(24, false, []))
}

test "earning exactly the floor isn't under it" {
  expect not is_flagged(picked(24, false, [6])) and is_flagged(picked(23.99, false, [6]))
}

test "the suggestion is the lowest quarter that lifts the middle picker" {
  // $144 over 5 bins is $28.80.
  expect suggestion(picked(24, false, [3, 5, 7])) == 29
  expect suggestion(picked(20, true, [3, 5, 7])) == 24
}

test "nothing is suggested if the rate is fine, or if no rate would help" {
  expect suggestion(picked(30, false, [3, 5, 7])) is none
  expect suggestion(picked(30, false, [0, 0, 7])) is none
}

test "a picker on two lines counts once, and one with no time isn't counted" {
  var tally = picked(24, false, [4])
  tally.add_team(["P0", "Absent"])
  tally.set_bins(2, 1, 2)
  tally.set_minutes(2, "P0", 1, 60)
  expect paces(tally, tally.blocks[0]) == [Pace { picker: "P0", minutes: 540, pay: 144 }]
}

type FewBins = Int where 1 <= it <= 12

test "a quarter less than the suggestion is still too low" (counts: [FewBins; 5], rate: Rate) {
  tally = picked(rate, false, counts.map(bins => Bins(bins)))
  expect (suggestion(tally) is not none) == is_flagged(tally)
  fair = suggestion(tally) else return
  expect is_too_low(tally, Block { ..tally.blocks[0], rate: max(rate, fair - 0.25) })
}

type Person = ana | bo | cy | di
data Line { bins: Bins, times: List<(Person, Minutes)> }

// One block, and a crew for each line that has anyone on it.
fn shared(floor: Rate, rate: Rate, is_sparse: Bool, lines: [Line]) -> Tally {
  var tally = Tally { terms: Terms { floor } }
  block = tally.add_block("Gala", rate, is_sparse)
  for i, line in lines {
    if line.times.is_empty() { continue }
    members = line.times.map(((who, time)) => Member {
      name: who.name,
      minutes: Map.of([time], it => (block, it)),
    })

    tally.crews.push(Crew { id: CrewId(i), members, bins: Map.of([line.bins], it => (block, it)) })
  }

  tally
}

test "the lowest rate is found, though a higher one takes away a spare cent" {
  // Ana needs $1.50 for her 5 minutes. Her exact share is $1.4939 at $243.50, and she gets the
  // spare cent. At $243.75 it's $1.4954, but there are two spare cents and her teammates lost more.
  tally = shared(18, 28, false, [
    Line { bins: 1, times: [(:ana, 5), (:bo, 405), (:cy, 405)] },
    Line { bins: 9, times: [(:di, 480)] },
  ])

  expect is_too_low(tally, Block { ..tally.blocks[0], rate: 243.75 })
  expect suggestion(tally) == 243.50
}

test "a rate of up to $1000 is offered, but none above it" {
  lines = [Line { bins: 1, times: [(:ana, 60)] }]
  expect suggestion(shared(1000, 28, false, lines)) == 1000
  expect suggestion(shared(1000, 28, false, [Line { bins: 1, times: [(:ana, 61)] }])) is none
}

// This is written from the README, and shares no code with the page.
fn is_plainly_too_low(lines: [Line], floor: Rate, cents: Int) -> Bool {
  var minutes = [0; 4], earned = [0; 4]
  for line in lines {
    times = line.times.map(((_, time)) => Int(time))
    weights = if times.sum() > 0 { times } else { times.map(_ => 1) }
    for i, part in decimal.split_by_weights(line.bins * cents, weights) else [] {
      who = Int(line.times[i].0)
      minutes[who] += times[i]
      earned[who] += part
    }
  }

  var lead = 0
  for who in 0..4 {
    if minutes[who] > 0 {
      lead += if earned[who] * 60 < floor.units * minutes[who] { 1 } else { -1 }
    }
  }

  lead > 0
}

fn expect_lowest_offer(floor: Rate, rate: Rate, is_sparse: Bool, lines: [Line]) {
  tally = shared(floor, rate, is_sparse, lines)
  bonus = if is_sparse { 500 } else { 0 }
  expect is_flagged(tally) == is_plainly_too_low(lines, floor, rate.units + bonus)
  if not is_flagged(tally) {
    expect suggestion(tally) is none
    return
  }

  var lowest: Int? = none
  for cents in 25..=100_000 by 25 {
    if cents > rate.units and not is_plainly_too_low(lines, floor, cents + bonus) {
      lowest = cents
      break
    }
  }

  expect suggestion(tally)?.units == lowest
}

type Lines = List<Line> where it.size <= 4

test "the offer for any teams is the first that trying every quarter finds" (
  floor: Rate,
  rate: Rate,
  is_sparse: Bool,
  lines: Lines,
) {
  set_time_limit(120s)
  expect_lowest_offer(floor, rate, is_sparse, lines)
}

test "that's so too when one spare cent decides it" {
  for short in [3, 5, 10] {
    for long in 360..=480 by 15 {
      expect_lowest_offer(18, 28, false, [
        Line { bins: 1, times: [(:ana, short), (:bo, long), (:cy, long)] },
        Line { bins: 9, times: [(:di, 480)] },
      ])
    }
  }
}
