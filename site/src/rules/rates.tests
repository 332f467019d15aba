import ./amounts { Bins, Minutes }
import ./pay { Terms }

// Each picker is alone in one block for eight hours, which is $144 at the floor.
fn picked(rate: Rate, is_sparse: Bool, counts: [Bins]) -> Tally {
  var tally = Tally { terms: Terms { floor: 18 } }
  block = tally.add_block("Gala", rate, is_sparse)
  for i, bins in counts {
    tally.add_pickers(["P{i}"])
    tally.set_bins(tally.crews[i].id, block, bins)
    tally.set_minutes(tally.crews[i].id, "P{i}", block, 480)
  }

  tally
}

fn is_flagged(tally: Tally) -> Bool { is_too_low(tally, tally.blocks[0]) }

fn suggestion(tally: Tally) -> Rate? { with_fair_rate(tally, tally.blocks[0])?.rate }

test "a rate is too low when more than half are under the floor" {
  expect is_flagged(picked(24, false, [5, 5, 20]))
  expect not is_flagged(picked(24, false, [5, 5, 7, 7]))
  expect not is_flagged(picked(24, false, []))
}

test "earning exactly the floor isn't under it" {
  expect not is_flagged(picked(24, false, [6])) and is_flagged(picked(23.99, false, [6]))
}

test "the suggestion is the lowest quarter that lifts the middle picker" {
  // $144 over 5 bins is $28.80.
  expect suggestion(picked(24, false, [3, 5, 7])) == 29
  expect suggestion(picked(20, true, [3, 5, 7])) == 24
}

test "nothing is suggested if the rate is fine, or if no rate would help" {
  expect suggestion(picked(30, false, [3, 5, 7])) is none
  expect suggestion(picked(30, false, [0, 0, 7])) is none
}

test "a picker on two lines counts once, and one with no time isn't counted" {
  var tally = picked(24, false, [4])
  tally.add_team(["P0", "Absent"])
  tally.set_bins(2, 1, 2)
  tally.set_minutes(2, "P0", 1, 60)
  expect paces(tally, tally.blocks[0]) == [Pace { picker: "P0", minutes: 540, pay: 144 }]
}

type FewBins = Int where 1 <= it <= 12

test "a quarter less than the suggestion is still too low" (counts: [FewBins; 5], rate: Rate) {
  tally = picked(rate, false, counts.map(bins => Bins(bins)))
  expect (suggestion(tally) is not none) == is_flagged(tally)
  fair = suggestion(tally) else return
  expect is_too_low(tally, Block { ..tally.blocks[0], rate: max(rate, fair - 0.25) })
}
