// Splits whole units, such as cents, in proportion to some weights. std's `split_by_weights` gives
// the same parts, but its claims don't say who gets the units that are left over.

pub fn split(amount: Size, weights: [Int]) -> List<Int> {
  require weights.all(weight => weight >= 0) and weights.sum() > 0
  claim result.size == weights.size and result.sum() == amount
  claim every at, units in result { units == part(amount, weights, at) }

  whole = weights.sum()
  var parts = weights.map(weight => amount * weight / whole)
  spare = amount - parts.sum()
  if spare == 0 { return parts }
  losses = weights.map(weight => amount * weight % whole)
  queue = List.filled_by(weights.size, at => at).sorted_by(at => (-losses[at], at))

  proof spare_is_what_was_lost(amount, weights, whole)
  proof sum_bounds(losses, loss => loss, 0, whole)
  prove 0 <= spare <= weights.size
  prove is_permutation(queue, range_list(0, weights.size))
  prove every place, at in queue { place_in_queue(losses, at) == place } by {
    is_in_its_place(losses, queue, place)
  }

  spec rounded_down = parts
  for place in 0..spare {
    invariant parts.size == weights.size and parts.sum() == rounded_down.sum() + place
    invariant every at in 0..parts.size {
      parts[at] == rounded_down[at] + Int(place_in_queue(losses, at) < place)
    }

    parts[queue[place]] += 1
  }

  parts
}

// Everyone gets their exact share, rounded down. The units that are left over go one each to those
// who lost the most by that, and in a tie to the one who's listed first.
pub spec fn part(amount: Int, weights: [Int], at: Int) -> Int {
  require 0 <= at < weights.size and weights.sum() > 0

  whole = weights.sum()
  spare = amount - weights.sum(weight => amount * weight / whole)
  losses = weights.map(weight => amount * weight % whole)
  amount * weights[at] / whole + Int(place_in_queue(losses, at) < spare)
}

// Rounding never moves anyone a whole unit from their exact share, so no weight gets no units.
pub proof fn is_near_exact_share(amount: Int, weights: [Int], at: Int) {
  require amount >= 0 and weights.all(weight => weight >= 0) and weights.sum() > 0
  require 0 <= at < weights.size

  about part(amount, weights, at)
  claim (part(amount, weights, at) - 1) * weights.sum()
    < amount * weights[at]
    < (part(amount, weights, at) + 1) * weights.sum()

  // Each spare unit was lost by someone, so they run out before anyone who lost nothing is reached.
  whole = weights.sum()
  losses = weights.map(weight => amount * weight % whole)
  spare_is_what_was_lost(amount, weights, whole)
  if losses[at] == 0 { losers_come_first(losses, whole, at, losses.size) }
}

pub proof fn more_weight_never_gets_less(amount: Int, weights: [Int], more: Int, less: Int) {
  require amount >= 0 and weights.all(weight => weight >= 0) and weights.sum() > 0
  require 0 <= more < weights.size and 0 <= less < weights.size and weights[more] > weights[less]

  about part(amount, weights, more), part(amount, weights, less)
  claim part(amount, weights, more) >= part(amount, weights, less)

  whole = weights.sum()
  losses = weights.map(weight => amount * weight % whole)
  if amount > 0 and amount * weights[more] / whole == amount * weights[less] / whole {
    prove place_in_queue(losses, more) <= place_in_queue(losses, less)
  }
}

// A part can shrink when the amount grows, since the queue for spare units changes.
pub proof fn less_in_all_gives_one_more_at_most(less: Int, more: Int, weights: [Int], at: Int) {
  require 0 <= less <= more and weights.all(weight => weight >= 0) and weights.sum() > 0
  require 0 <= at < weights.size
  claim part(less, weights, at) <= part(more, weights, at) + 1
}

spec fn place_in_queue(losses: [Int], at: Int) -> Int {
  require 0 <= at < losses.size

  range_list(0, losses.size).count(other => is_ahead(losses, other, at))
}

spec fn is_ahead(losses: [Int], a: Int, b: Int) -> Bool {
  require 0 <= a < losses.size and 0 <= b < losses.size

  losses[a] > losses[b] or (losses[a] == losses[b] and a < b)
}

proof fn spare_is_what_was_lost(amount: Int, weights: [Int], whole: Int) {
  require whole > 0
  claim weights.sum(weight => amount * weight / whole) * whole
      + weights.sum(weight => amount * weight % whole)
    == amount * weights.sum()

  if weights.size > 0 {
    spare_is_what_was_lost(amount, weights[..weights.size - 1], whole)
  }
}

proof fn is_in_its_place(losses: [Int], queue: [Int], place: Int) {
  require is_permutation(queue, range_list(0, losses.size)) and 0 <= place < queue.size
  require every at in queue { 0 <= at < losses.size }
  require every later in 0..queue.size {
    every earlier in 0..later { is_ahead(losses, queue[earlier], queue[later]) }
  }

  claim place_in_queue(losses, queue[place]) == place
}

proof fn losers_come_first(losses: [Int], whole: Int, at: Int, size: Int) {
  require losses.all(loss => 0 <= loss < whole) and 0 <= size <= losses.size
  require 0 <= at < losses.size and losses[at] == 0
  claim losses[..size].sum()
    <= range_list(0, size).count(other => is_ahead(losses, other, at)) * whole

  if size > 0 { losers_come_first(losses, whole, at, size - 1) }
}
