// How the people on one line of the tally share the bins that they filled in one block.
import ./amounts { BinShare, Bins, Minutes, Money }
import ./apportion

pub data Portion { bins: BinShare, pay: Money }

// Returns a portion for each person, given the time that each spent in the block. The money is
// shared by time too, and not by the rounded bins, so equal times are paid alike to within a cent.
pub fn share(bins: Bins, rate: Money, times: [Minutes]) -> List<Portion> {
  require not times.is_empty() and rate >= 0
  claim result.size == times.size

  // The fractions add back to the whole bins, and the pay to what those bins are worth.
  claim result.sum(portion => portion.bins.units) == bins * 100
  claim result.sum(portion => portion.pay.units) == bins * rate.units
  claim every portion in result { portion.bins >= 0 and portion.pay >= 0 }

  // Each portion is less than a hundredth of a bin, and less than a cent, from its exact share.
  claim if times.sum() > 0 {
    every i, portion in result {
      is_near_share(portion.bins.units, bins * 100, times[i], times.sum())
        and is_near_share(portion.pay.units, bins * rate.units, times[i], times.sum())
    }
  }

  // This settles who gets each spare hundredth and cent, and the shares when there are no hours.
  claim every i, portion in result {
    portion.bins.units == part_by_time(bins * 100, times, i)
      and portion.pay.units == part_by_time(bins * rate.units, times, i)
  }

  // With no hours, nobody is a hundredth of a bin or a cent from an even share.
  claim if times.sum() == 0 {
    every portion in result {
      is_near_share(portion.bins.units, bins * 100, 1, times.size)
        and is_near_share(portion.pay.units, bins * rate.units, 1, times.size)
    }
  }

  // Nobody is paid less than a teammate who spent less time there.
  claim every i, portion in result {
    every j, other in result {
      if times[i] > times[j] { portion.pay >= other.pay }
    }
  }

  weights = if times.sum() > 0 { times.map(time => Int(time)) } else { List.filled(times.size, 1) }
  bin_shares = apportion.split(bins * 100, weights)
  pay_shares = apportion.split(bins * rate.units, weights)
  prove weights == weights_for(times)
  List.filled_by(times.size, i => Portion {
    bins: BinShare.units(bin_shares[i]),
    pay: Money.units(pay_shares[i]),
  })
}

pub spec fn part_by_time(amount: Int, times: [Minutes], at: Int) -> Int {
  require 0 <= at < times.size

  apportion.part(amount, weights_for(times), at)
}

// Until some hours are typed, everyone counts alike, so that no bin goes unpaid.
pub spec fn weights_for(times: [Minutes]) -> List<Int> {
  claim result.size == times.size and result.all(weight => weight >= 0)
  claim result.sum() == if times.sum() > 0 { times.sum() } else { times.size }

  times.map(time => if times.sum() > 0 { Int(time) } else { 1 })
}

// Whether `part` is less than 1 away from `amount * time / all_time`.
pub spec fn is_near_share(part: Int, amount: Int, time: Int, all_time: Int) -> Bool {
  (part - 1) * all_time < amount * time < (part + 1) * all_time
}
