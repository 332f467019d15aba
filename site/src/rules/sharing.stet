// How the people on one line of the tally share the bins that they filled in one block.
import ./amounts { BinShare, Bins, Minutes, Money }

pub data Portion { bins: BinShare, pay: Money }

// Returns a portion for each person, given the time that each spent in the block. The money is
// shared by time too, and not by the rounded bins, so equal times are paid alike to within a cent.
pub fn share(bins: Bins, rate: Money, times: [Minutes]) -> List<Portion> {
  require not times.is_empty() and rate >= 0
  claim result.size == times.size

  // The fractions add back to the whole bins, and the pay to what those bins are worth.
  claim result.sum(portion => portion.bins.units) == bins * 100
  claim result.sum(portion => portion.pay.units) == bins * rate.units
  claim every portion in result { portion.bins >= 0 and portion.pay >= 0 }

  // Each portion is less than a hundredth of a bin, and less than a cent, from its exact share.
  claim if times.sum() > 0 {
    every i, portion in result {
      is_near_share(portion.bins.units, bins * 100, times[i], times.sum())
        and is_near_share(portion.pay.units, bins * rate.units, times[i], times.sum())
    }
  }

  // Until some hours are typed, everyone counts alike, so that no bin goes unpaid.
  weights = if times.sum() > 0 { times.map(time => Int(time)) } else { List.filled(times.size, 1) }
  bin_shares = BinShare(bins).split_by_weights(weights) else panic("some weight is positive")
  pay_shares = (rate * bins).split_by_weights(weights) else panic("some weight is positive")
  List.filled_by(times.size, i => Portion { bins: bin_shares[i], pay: pay_shares[i] })
}

// Whether `part` is less than 1 away from `amount * time / all_time`.
pub spec fn is_near_share(part: Int, amount: Int, time: Int, all_time: Int) -> Bool {
  (part - 1) * all_time < amount * time < (part + 1) * all_time
}
