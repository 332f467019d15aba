// Finds the blocks whose rate is too low for most of their pickers, and a rate that would do.
import ./amounts { Money, Rate }
import ./pay
import ./payroll { minutes_in_block, pay_in_block }
import ./tally { Block, BlockId, Crew, Tally }

// Rates are suggested in steps of this many cents.
const step = 25
const most_steps = 4000

// One picker's time and piece pay in one block, over all of their lines.
pub data Pace { key picker: Text, minutes: Int, pay: Money } where minutes > 0

pub fn Pace.hourly(self) -> Money { pay.hourly(@pay, @minutes) else never }

pub fn Pace.is_under(self, floor: Money) -> Bool { @pay.units * 60 < floor.units * @minutes }

// Someone with no time in the block has no pace there, and isn't counted.
pub fn paces(tally: Tally, block: Block) -> List<Pace> {
  claim result.all_distinct(pace => pace.picker)
  claim every name: Text {
    result.any(pace => pace.picker == name) == (minutes_in_block(tally.crews, block.id, name) > 0)
  }

  // These are the same minutes and cents that go on their slip.
  claim every pace in result {
    pace.minutes == minutes_in_block(tally.crews, block.id, pace.picker)
      and pace.pay.units
        == pay_in_block(tally.crews, block.id, tally.bin_rate(block).units, pace.picker)
  }

  shares = payroll.block_shares(tally.crews, block.id, tally.bin_rate(block))
  var found = List<Pace>()
  for picker, own in shares.group_by(share => share.picker) {
    minutes = own.sum(share => Int(share.minutes))
    prove minutes == payroll.minutes_of(shares, picker)
    prove own.sum(share => share.pay.units) == payroll.pay_of(shares, picker)
    if minutes > 0 {
      found.push(Pace { picker, minutes, pay: own.sum(share => share.pay) })
    }
  }

  found
}

// "Most" is more than half.
pub fn are_most_under(paces: [Pace], floor: Money) -> Bool {
  claim result
    == (paces.count(pace => pace.pay.units * 60 < floor.units * pace.minutes)
      > paces.count(pace => pace.pay.units * 60 >= floor.units * pace.minutes))

  2 * paces.count(pace => pace.is_under(floor)) > paces.size
}

pub fn is_too_low(tally: Tally, block: Block) -> Bool {
  claim result == leaves_most_under(tally, block.id, tally.bin_rate(block).units)

  found = paces(tally, block)
  proof paces_decide(tally, block.id, tally.bin_rate(block).units, found)
  are_most_under(found, tally.terms.floor)
}

// Returns the block at the lowest higher rate that isn't too low. There's none if its rate is high
// enough already, or if no rate would do, as when most of its pickers have hours and no bins.
pub fn with_fair_rate(tally: Tally, block: Block) -> Block? {
  claim if result is some(raised) { raised.rate > block.rate and not is_too_low(tally, raised) }

  if not is_too_low(tally, block) { return none }
  var low = block.rate.units / step + 1, high = most_steps, best: Block? = none
  while low <= high {
    middle = (low + high) / 2
    raised = Block { ..block, rate: Money.units(middle * step) }
    if is_too_low(tally, raised) { low = middle + 1 } else { (best, high) = (raised, middle - 1) }
  }

  best
}

// Whether this many cents a bin would pay more than half of the block's pickers under the floor.
spec fn leaves_most_under(tally: Tally, block: BlockId, rate: Int) -> Bool {
  pickers = pickers_in(tally.crews, block)
  2 * pickers.count(name => is_left_under(tally, block, rate, name)) > pickers.size
}

spec fn is_left_under(tally: Tally, block: BlockId, rate: Int, name: Str) -> Bool {
  pay_in_block(tally.crews, block, rate, name) * 60
    < tally.terms.floor.units * minutes_in_block(tally.crews, block, name)
}

spec fn pickers_in(crews: [Crew], block: BlockId) -> List<Text> {
  claim result.all_distinct(name => name)
  claim every name: Text {
    result.has(name) == (minutes_in_block(crews, block, name) > 0)
  }

  names = crews.flat_map(crew => crew.members.map(member => member.name))
  without_repeats(names).filter(name => minutes_in_block(crews, block, name) > 0)
}

spec fn without_repeats(names: [Text]) -> List<Text> {
  claim result.all_distinct(name => name)
  claim every name: Text { result.has(name) == names.has(name) }

  last = names.last() else return []
  earlier = without_repeats(names[..names.size - 1])
  if earlier.has(last) { earlier } else { earlier + [last] }
}

// Counting the paces that are under the floor is counting the pickers who are.
proof fn paces_decide(tally: Tally, block: BlockId, rate: Int, found: [Pace]) {
  require found.all_distinct(pace => pace.picker)
  require every name: Text {
    found.any(pace => pace.picker == name) == (minutes_in_block(tally.crews, block, name) > 0)
  }

  require every pace in found {
    pace.minutes == minutes_in_block(tally.crews, block, pace.picker)
      and pace.pay.units == pay_in_block(tally.crews, block, rate, pace.picker)
  }

  claim leaves_most_under(tally, block, rate)
    == (2 * found.count(pace => pace.pay.units * 60 < tally.terms.floor.units * pace.minutes)
      > found.size)

  names = found.map(pace => pace.picker)
  pickers = pickers_in(tally.crews, block)
  same_names(names, pickers)
  prove names.size == pickers.size
  prove names.count(name => is_left_under(tally, block, rate, name))
    == pickers.count(name => is_left_under(tally, block, rate, name))
  prove names.count(name => is_left_under(tally, block, rate, name))
    == found.count(pace => is_left_under(tally, block, rate, pace.picker))
  count_same(
    found,
    pace => is_left_under(tally, block, rate, pace.picker),
    pace => pace.pay.units * 60 < tally.terms.floor.units * pace.minutes,
  )
}

proof fn same_names(a: [Text], b: [Text]) {
  require a.all_distinct(name => name) and b.all_distinct(name => name)
  require a.all(name => b.has(name)) and b.all(name => a.has(name))
  claim is_permutation(a, b)
}
