// Finds the blocks whose rate is too low for most of their pickers, and a rate that would do.
import ./amounts { Money, Rate }
import ./apportion
import ./pay { StandbyMinutes, Terms }
import ./payroll { minutes_in_block, part_on_line, pay_in_block, pay_on_line }
import ./sharing
import ./tally { Block, BlockId, Crew, Tally }

part proofs/rates

// Rates are suggested in steps of this many cents.
const step = 25
const most_steps = 4000

// One picker's time and piece pay in one block, over all of their lines.
pub data Pace { key picker: Text, minutes: Int, pay: Money } where minutes > 0

pub fn Pace.hourly(self) -> Money { pay.hourly(@pay, @minutes) else never }

pub fn Pace.is_under(self, floor: Money) -> Bool { @pay.units * 60 < floor.units * @minutes }

// Someone with no time in the block has no pace there, and isn't counted.
pub fn paces(tally: Tally, block: Block) -> List<Pace> {
  claim result.all_distinct(pace => pace.picker)
  claim every name: Text {
    result.any(pace => pace.picker == name) == (minutes_in_block(tally.crews, block.id, name) > 0)
  }

  // These are the same minutes and cents that go on their slip.
  claim every pace in result {
    pace.minutes == minutes_in_block(tally.crews, block.id, pace.picker)
      and pace.pay.units
        == pay_in_block(tally.crews, block.id, tally.bin_rate(block).units, pace.picker)
  }

  shares = payroll.block_shares(tally.crews, block.id, tally.bin_rate(block))
  var found = List<Pace>()
  for picker, own in shares.group_by(share => share.picker) {
    minutes = own.sum(share => Int(share.minutes))
    prove minutes == payroll.minutes_of(shares, picker)
    if minutes > 0 {
      found.push(Pace { picker, minutes, pay: own.sum(share => share.pay) })
    }
  }

  found
}

// "Most" is more than half.
pub fn are_most_under(paces: [Pace], floor: Money) -> Bool {
  claim result
    == (paces.count(pace => pace.pay.units * 60 < floor.units * pace.minutes)
      > paces.count(pace => pace.pay.units * 60 >= floor.units * pace.minutes))

  2 * paces.count(pace => pace.is_under(floor)) > paces.size
}

pub fn is_too_low(tally: Tally, block: Block) -> Bool {
  claim result == leaves_most_under(tally, block.id, tally.bin_rate(block).units)

  found = paces(tally, block)
  spec rate = tally.bin_rate(block).units
  proof count_by_paces(tally, block.id, rate, found)
  proof count_same(
    found,
    pace => is_left_under(tally, block.id, rate, pace.picker),
    pace => pace.pay.units * 60 < tally.terms.floor.units * pace.minutes,
  )
  are_most_under(found, tally.terms.floor)
}

pub proof fn standby_never_changes_a_verdict(
  tally: Tally,
  block: Block,
  minutes: StandbyMinutes,
  rate: Rate,
) {
  spec terms = Terms { ..tally.terms, standby_minutes: minutes, standby_rate: rate }
  claim is_too_low(Tally { ..tally, terms }, block) == is_too_low(tally, block)
}

// Returns the block at the lowest higher rate that isn't too low. There's none if its rate is high
// enough already, or if no rate would do, as when most of its pickers have hours and no bins.
pub fn with_fair_rate(tally: Tally, block: Block) -> Block? {
  claim if result is some(raised) { raised.rate > block.rate and not is_too_low(tally, raised) }

  claim if result is some(raised) {
    is_too_low(tally, block)
      and raised == Block { ..block, rate: raised.rate }
      and raised.rate.units % 25 == 0
  }

  // No quarter up to $1000 that would do is passed over, so there's an offer if there can be one.
  spec bonus = tally.bin_rate(block).units - block.rate.units
  claim if is_too_low(tally, block) {
    every quarters in block.rate.units / 25 + 1..=4000 {
      leaves_most_under(tally, block.id, quarters * 25 + bonus)
        or (result is some(raised) and raised.rate.units <= quarters * 25)
    }
  }

  if not is_too_low(tally, block) { return none }

  // A higher rate can cost someone a spare cent, and so fail where a lower one passed. So halving
  // only rules out the rates that are far too low, and the rest are tried in turn.
  var low = block.rate.units / step + 1, high = most_steps
  while low <= high {
    // Every rate under `low` has been ruled out.
    invariant every steps in block.rate.units / step + 1..low {
      leaves_most_under(tally, block.id, steps * step + bonus)
    }

    middle = (low + high) / 2
    if is_far_too_low(tally, at_steps(block, middle)) {
      low = middle + 1
    } else {
      high = middle - 1
    }
  }

  for next in low..most_steps + 1 {
    raised = at_steps(block, next)
    if not is_too_low(tally, raised) { return raised }
  }

  none
}

fn at_steps(block: Block, steps: Int) -> Block {
  Block { ..block, rate: Money.units(steps * step) }
}

// Whether most would still be under the floor with a cent more for each line that they're on.
fn is_far_too_low(tally: Tally, block: Block) -> Bool {
  claim if result {
    every lower in 0..=tally.bin_rate(block).units { leaves_most_under(tally, block.id, lower) }
  }

  found = paces(tally, block)
  spec rate = tally.bin_rate(block).units
  seats = tally.crews.sum(crew => crew.members.size)
  var far_under = 0
  for done, pace in found {
    invariant far_under == found[..done].count(
      it => (it.pay.units + lines_of(tally.crews, it.picker)) * 60
        < tally.terms.floor.units * it.minutes
    )

    if is_far_under(tally, pace, seats) { far_under += 1 }
  }

  prove every lower in 0..=rate {
    if 2 * far_under > found.size { leaves_most_under(tally, block.id, lower) }
  } by {
    prove every pace in found {
      pay_in_block(tally.crews, block.id, lower, pace.picker)
        <= pace.pay.units + lines_of(tally.crews, pace.picker)
    } by {
      lower_rate_pays_little_more(tally.crews, block.id, lower, rate, pace.picker)
    }

    prove far_under <= found.count(pace => is_left_under(tally, block.id, lower, pace.picker))
    count_by_paces(tally, block.id, lower, found)
  }

  2 * far_under > found.size
}

// Nobody is on more lines than there are `seats`, so only those near the floor need theirs counted.
fn is_far_under(tally: Tally, pace: Pace, seats: Int) -> Bool {
  proved require seats == tally.crews.sum(crew => crew.members.size)
  claim result
    == ((pace.pay.units + lines_of(tally.crews, pace.picker)) * 60
      < tally.terms.floor.units * pace.minutes)

  short = tally.terms.floor.units * pace.minutes - pace.pay.units * 60
  if short <= 0 { return false }
  if short > seats * 60 { return true }
  short > tally.crews.sum(crew => crew.members.count(member => member.name == pace.picker)) * 60
}

spec fn lines_of(crews: [Crew], name: Str) -> Int {
  crews.sum(crew => crew.members.count(member => member.name == name))
}

// Whether this many cents a bin would pay more than half of the block's pickers under the floor.
spec fn leaves_most_under(tally: Tally, block: BlockId, rate: Int) -> Bool {
  pickers = pickers_in(tally.crews, block)
  2 * pickers.count(name => is_left_under(tally, block, rate, name)) > pickers.size
}

spec fn is_left_under(tally: Tally, block: BlockId, rate: Int, name: Str) -> Bool {
  pay_in_block(tally.crews, block, rate, name) * 60
    < tally.terms.floor.units * minutes_in_block(tally.crews, block, name)
}

spec fn pickers_in(crews: [Crew], block: BlockId) -> List<Text> {
  claim result.all_distinct(name => name)
  claim every name: Text {
    result.has(name) == (minutes_in_block(crews, block, name) > 0)
  }

  names = crews.flat_map(crew => crew.members.map(member => member.name))
  without_repeats(names).filter(name => minutes_in_block(crews, block, name) > 0)
}

spec fn without_repeats(names: [Text]) -> List<Text> {
  claim result.all_distinct(name => name)
  claim every name: Text { result.has(name) == names.has(name) }

  last = names.last() else return []
  earlier = without_repeats(names[..names.size - 1])
  if earlier.has(last) { earlier } else { earlier + [last] }
}
