// Finds the blocks whose rate is too low for most of their pickers, and a rate that would do.
import ./amounts { Money, Rate }
import ./pay
import ./payroll
import ./tally { Block, Tally }

// Rates are suggested in steps of this many cents.
const step = 25
const most_steps = 4000

// One picker's time and piece pay in one block, over all of their lines.
pub data Pace { key picker: Text, minutes: Int, pay: Money } where minutes > 0

pub fn Pace.hourly(self) -> Money { pay.hourly(@pay, @minutes) else never }

pub fn Pace.is_under(self, floor: Money) -> Bool { @pay.units * 60 < floor.units * @minutes }

// Someone with no time in the block has no pace there, and isn't counted.
pub fn paces(tally: Tally, block: Block) -> List<Pace> {
  shares = payroll.block_shares(tally.crews, block.id, tally.bin_rate(block))
  var found = List<Pace>()
  for picker, own in shares.group_by(share => share.picker) {
    minutes = own.sum(share => Int(share.minutes))
    if minutes > 0 {
      found.push(Pace { picker, minutes, pay: own.sum(share => share.pay) })
    }
  }

  found
}

// "Most" is more than half.
pub fn are_most_under(paces: [Pace], floor: Money) -> Bool {
  claim result
    == (paces.count(pace => pace.pay.units * 60 < floor.units * pace.minutes)
      > paces.count(pace => pace.pay.units * 60 >= floor.units * pace.minutes))

  2 * paces.count(pace => pace.is_under(floor)) > paces.size
}

pub fn is_too_low(tally: Tally, block: Block) -> Bool {
  are_most_under(paces(tally, block), tally.terms.floor)
}

// Returns the block at the lowest higher rate that isn't too low. There's none if its rate is high
// enough already, or if no rate would do, as when most of its pickers have hours and no bins.
pub fn with_fair_rate(tally: Tally, block: Block) -> Block? {
  claim if result is some(raised) { raised.rate > block.rate and not is_too_low(tally, raised) }

  if not is_too_low(tally, block) { return none }
  var low = block.rate.units / step + 1, high = most_steps, best: Block? = none
  while low <= high {
    middle = (low + high) / 2
    raised = Block { ..block, rate: Money.units(middle * step) }
    if is_too_low(tally, raised) { low = middle + 1 } else { (best, high) = (raised, middle - 1) }
  }

  best
}
