// Turns a tally into a pay slip for each picker.
import ./amounts { BinShare, Minutes, Money }
import ./pay { Pay, Terms }
import ./sharing
import ./spellings { name_key }
import ./tally { BlockId, Crew, CrewId, Tally }

part proofs/payroll

// What one picker earned on one line of the tally, in one block.
pub data Share {
  picker: Text,
  crew: CrewId,
  block: BlockId,
  minutes: Minutes,
  bins: BinShare,
  pay: Money,
}

pub data Slip { key picker: Text, shares: List<Share>, pay: Pay }

pub fn Slip.bins(self) -> BinShare {
  claim result.units == @shares.sum(share => share.bins.units)

  @shares.sum(share => share.bins)
}

// The tables, the printed slips and the CSV leave out those who haven't.
pub fn Slip.has_worked(self) -> Bool {
  claim result
    == (@pay.work_minutes > 0 or @pay.total > 0 or @shares.sum(share => share.bins.units) > 0)

  @pay.total > 0 or @bins() > 0
}

pub data Totals {
  bins: BinShare,
  work_minutes: Int,
  break_minutes: Int,
  standby_minutes: Int,
  piece: Money,
  breaks: Money,
  standby: Money,
  top_up: Money,
  total: Money,
}

pub fn totals(of: [Slip]) -> Totals {
  claim are_totals_of(result, of)
  claim result.total.units
    == result.piece.units + result.breaks.units + result.standby.units + result.top_up.units

  Totals {
    bins: of.sum(slip => slip.bins()),
    work_minutes: of.sum(slip => slip.pay.work_minutes),
    break_minutes: of.sum(slip => slip.pay.break_minutes),
    standby_minutes: of.sum(slip => slip.pay.standby_minutes),
    piece: of.sum(slip => slip.pay.piece),
    breaks: of.sum(slip => slip.pay.breaks),
    standby: of.sum(slip => slip.pay.standby),
    top_up: of.sum(slip => slip.pay.top_up),
    total: of.sum(slip => slip.pay.total),
  }
}

pub spec fn are_totals_of(sums: Totals, of: [Slip]) -> Bool {
  sums.bins.units == of.sum(slip => slip.shares.sum(share => share.bins.units))
    and sums.work_minutes == of.sum(slip => slip.pay.work_minutes)
    and sums.break_minutes == of.sum(slip => slip.pay.break_minutes)
    and sums.standby_minutes == of.sum(slip => slip.pay.standby_minutes)
    and sums.piece.units == of.sum(slip => slip.pay.piece.units)
    and sums.breaks.units == of.sum(slip => slip.pay.breaks.units)
    and sums.standby.units == of.sum(slip => slip.pay.standby.units)
    and sums.top_up.units == of.sum(slip => slip.pay.top_up.units)
    and sums.total.units == of.sum(slip => slip.pay.total.units)
}

pub fn slips(tally: Tally) -> List<Slip> {
  // Everyone who has time on the tally has a slip, and nobody has two.
  claim every name: Text {
    if minutes_typed(tally, name) > 0 {
      any slip in result { slip.picker == name }
    }
  }

  claim every later in 0..result.size {
    every earlier in 0..later { result[earlier].picker != result[later].picker }
  }

  // A slip has all of the picker's own shares, and its hours and piece pay add those up.
  claim every slip in result {
    slip.shares == all_shares(tally).filter(share => share.picker == slip.picker)
      and slip.pay.work_minutes == slip.shares.sum(share => Int(share.minutes))
      and slip.pay.piece.units == slip.shares.sum(share => share.pay.units)
  }

  // They're exactly what the tally gives that picker.
  claim every slip in result { slip.pay.work_minutes == minutes_typed(tally, slip.picker) }
  claim every slip in result { slip.pay.piece.units == pay_earned(tally, slip.picker) }

  // The floor that every `Pay` keeps to is the one that was entered. The next claim implies this
  // only if its call of `Pay` doesn't overflow, and the rule of the floor mustn't rest on that.
  claim every slip in result { slip.pay.floor == tally.terms.floor }

  // Breaks, standby and the top-up go by the slip's own hours and piece pay and by the day's terms,
  // and by nothing of anyone else's.
  claim every slip in result {
    slip.pay == Pay(terms_on(slip, tally.terms), slip.pay.work_minutes, slip.pay.piece)
  }

  claim has_standby_once(result, tally.terms)

  // No earnings are left without a slip, and the piece pay adds up to what the bins are worth. So
  // there's nothing held back from anyone that could pay for a top-up.
  claim every name: Text {
    if pay_earned(tally, name) > 0 {
      any slip in result { slip.picker == name }
    }
  }

  claim result.sum(slip => slip.pay.piece.units)
    == tally.blocks.sum(block => bins_typed(tally.crews, block.id) * tally.bin_rate(block).units)

  // The fractions on the slips add back to the whole bins that were typed.
  claim every slip in result { slip.shares.all(share => share.bins >= 0) }
  claim result.sum(slip => slip.shares.sum(share => share.bins.units))
    == tally.blocks.sum(block => bins_typed(tally.crews, block.id) * 100)

  shares = all_shares(tally)
  by_picker = shares.group_by(share => share.picker)
  proof sum_by_groups(shares, share => share.picker, by_picker, share => share.pay.units)
  proof sum_by_groups(shares, share => share.picker, by_picker, share => share.bins.units)

  on_standby = names_on_standby(by_picker, tally.terms)
  spec groups = by_picker.entry_list()
  var found = List<Slip>()
  for picker, own in by_picker {
    invariant found.size + _rest.size() == by_picker.size
    invariant found.sum(slip => slip.pay.piece.units)
      == groups[..found.size].sum(entry => entry.value.sum(share => share.pay.units))
    invariant found.sum(slip => slip.shares.sum(share => share.bins.units))
      == groups[..found.size].sum(entry => entry.value.sum(share => share.bins.units))

    invariant every slip in found { slip.pay.floor == tally.terms.floor }
    invariant every slip in found { slip.pay.work_minutes == minutes_of(shares, slip.picker) }
    invariant every slip in found { slip.pay.piece.units == pay_of(shares, slip.picker) }
    invariant every i, slip in found {
      slip.picker == groups[i].key and identical(slip.shares, groups[i].value)
    }

    invariant every slip in found { follows_names(slip, on_standby, tally.terms) }

    prove own.sum(share => Int(share.minutes)) == minutes_of(shares, picker)
    prove own.sum(share => share.pay.units) == pay_of(shares, picker)
    terms = if on_standby.has(picker) { tally.terms } else { tally.terms.without_standby() }
    found.push(Slip { picker, shares: own, pay: pay_for(own, terms) })
  }

  proof standby_comes_once(found, by_picker, on_standby, tally.terms)
  found
}

// Returns the names whose slips get the day's standby. An old day may have a slip for each spelling
// of a name, which Payday adds together, so it goes to just the first of those that has hours.
fn names_on_standby(by_picker: Map<Text, List<Share>>, terms: Terms) -> Set<Text> {
  claim has_each_picker_once(result, by_picker, terms)

  var names = Set<Text>(), keys = Set<Text>()
  if terms.standby_minutes == 0 { return names }
  for picker, own in by_picker {
    invariant every name in names { keys.has(name_key(name)) }
    invariant every who in keys {
      any name in names { name_key(name) == who }
    }

    if has_hours(own) and keys.add(name_key(picker)) { names.add(picker) }
  }

  names
}

fn has_hours(shares: [Share]) -> Bool { shares.sum(share => Int(share.minutes)) > 0 }

fn pay_for(shares: [Share], terms: Terms) -> Pay {
  Pay(terms, shares.sum(share => Int(share.minutes)), shares.sum(share => share.pay))
}

// Whether everyone with hours has the day's standby on just one slip, however their name is
// spelled, and nobody else has any.
pub spec fn has_standby_once(all: [Slip], terms: Terms) -> Bool {
  (every slip in all {
    if slip.pay.work_minutes > 0 {
      any own in all {
        name_key(own.picker) == name_key(slip.picker)
          and own.pay.standby_minutes == terms.standby_minutes
      }
    } else {
      slip.pay.standby_minutes == 0
    }
  })
    and every later in 0..all.size {
      every earlier in 0..later {
        name_key(all[earlier].picker) != name_key(all[later].picker)
          or all[earlier].pay.standby_minutes == 0
          or all[later].pay.standby_minutes == 0
      }
    }
}

// A slip has all of the day's standby, or none of it.
spec fn terms_on(slip: Slip, terms: Terms) -> Terms {
  if slip.pay.standby_minutes > 0 { terms } else { Terms { ..terms, standby_minutes: 0 } }
}

// Whoever a floor tops up, and by however much, everyone's shares stay as they were.
pub proof fn terms_never_change_shares(tally: Tally, other_terms: Terms) {
  claim all_shares(Tally { ..tally, terms: other_terms }) == all_shares(tally)
}

fn all_shares(tally: Tally) -> List<Share> {
  claim result
    == tally.blocks.flat_map(block => block_shares(tally.crews, block.id, tally.bin_rate(block)))
  claim every share in result { share.pay >= 0 and share.bins >= 0 }
  claim every name: Text { minutes_of(result, name) == minutes_typed(tally, name) }
  claim every name: Text { pay_of(result, name) == pay_earned(tally, name) }
  claim result.sum(share => share.bins.units)
    == tally.blocks.sum(block => bins_typed(tally.crews, block.id) * 100)
  claim result.sum(share => share.pay.units)
    == tally.blocks.sum(block => bins_typed(tally.crews, block.id) * tally.bin_rate(block).units)

  var shares = List<Share>()
  for block in tally.blocks {
    shares.append(block_shares(tally.crews, block.id, tally.bin_rate(block)))
  }

  shares
}

// The floor isn't among the arguments, so it has no effect on anyone's share.
pub fn block_shares(crews: [Crew], block: BlockId, rate: Money) -> List<Share> {
  require rate >= 0
  claim result == crews.flat_map(crew => crew_shares(crew, block, rate))
  claim every share in result { share.pay >= 0 and share.bins >= 0 }
  claim every name: Text {
    minutes_of(result, name) == minutes_in_block(crews, block, name)
  }

  claim every name: Text {
    pay_of(result, name) == pay_in_block(crews, block, rate.units, name)
  }

  claim result.sum(share => share.bins.units) == bins_typed(crews, block) * 100
  claim result.sum(share => share.pay.units) == bins_typed(crews, block) * rate.units

  var shares = List<Share>()
  for crew in crews { shares.append(crew_shares(crew, block, rate)) }
  shares
}

// Returns a share for each member, in order.
pub fn crew_shares(crew: Crew, block: BlockId, rate: Money) -> List<Share> {
  require rate >= 0
  claim result.size == crew.members.size
  claim every share in result { share.pay >= 0 and share.bins >= 0 }
  claim every name: Text {
    minutes_of(result, name) == minutes_on_line(crew, block, name)
  }

  claim every name: Text {
    pay_of(result, name) == pay_on_line(crew, block, rate.units, name)
  }

  claim result.sum(share => share.bins.units) == crew.bins_in(block) * 100
  claim result.sum(share => share.pay.units) == crew.bins_in(block) * rate.units

  // Each member's share goes by their own time in this block.
  spec all_time = crew.members.sum(member => Int(member.minutes_in(block)))
  claim every i, member in crew.members { result[i].picker == member.name }
  claim if all_time > 0 {
    every i, member in crew.members {
      sharing.is_near_share(
        result[i].bins.units,
        crew.bins_in(block) * 100,
        member.minutes_in(block),
        all_time,
      )
        and sharing.is_near_share(
          result[i].pay.units,
          crew.bins_in(block) * rate.units,
          member.minutes_in(block),
          all_time,
        )
    }
  }

  // That's exact, down to the spare cents, and also covers a crew that has no hours here.
  claim every i, share in result {
    share.bins.units == part_on_line(crew, block, 100, i)
      and share.pay.units == part_on_line(crew, block, rate.units, i)
  }

  claim every share in result { share.crew == crew.id and share.block == block }

  times = crew.members.map(member => member.minutes_in(block))
  portions = sharing.share(crew.bins_in(block), rate, times)
  var shares = List<Share>()
  for i, member in crew.members {
    sharing.Portion { bins, pay } = portions[i]
    shares.push(Share { picker: member.name, crew: crew.id, block, minutes: times[i], bins, pay })
  }

  shares
}

pub spec fn minutes_typed(tally: Tally, name: Str) -> Int {
  tally.blocks.sum(block => minutes_in_block(tally.crews, block.id, name))
}

pub spec fn minutes_in_block(crews: [Crew], block: BlockId, name: Str) -> Int {
  crews.sum(crew => minutes_on_line(crew, block, name))
}

spec fn minutes_on_line(crew: Crew, block: BlockId, name: Str) -> Int {
  crew.members.sum(member => if member.name == name {
    Int(member.minutes.get(block) else 0)
  } else {
    0
  })
}

// A picker's piece pay in cents, worked out from the tally alone.
pub spec fn pay_earned(tally: Tally, name: Str) -> Int {
  tally.blocks.sum(block => pay_in_block(tally.crews, block.id, tally.bin_rate(block).units, name))
}

pub spec fn pay_in_block(crews: [Crew], block: BlockId, rate: Int, name: Str) -> Int {
  crews.sum(crew => pay_on_line(crew, block, rate, name))
}

pub spec fn pay_on_line(crew: Crew, block: BlockId, rate: Int, name: Str) -> Int {
  range_list(0, crew.members.size)
    .sum(at => if crew.members[at].name == name { part_on_line(crew, block, rate, at) } else { 0 })
}

// What the member at this position gets of the crew's bins, if each is worth `per_bin`.
pub spec fn part_on_line(crew: Crew, block: BlockId, per_bin: Int, at: Int) -> Int {
  require 0 <= at < crew.members.size

  times = crew.members.map(member => member.minutes.get(block) else 0)
  sharing.part_by_time((crew.bins.get(block) else 0) * per_bin, times, at)
}

pub spec fn pay_of(shares: [Share], name: Str) -> Int {
  shares.sum(share => if share.picker == name { share.pay.units } else { 0 })
}

pub spec fn minutes_of(shares: [Share], name: Str) -> Int {
  shares.sum(share => if share.picker == name { Int(share.minutes) } else { 0 })
}

pub spec fn bins_typed(crews: [Crew], block: BlockId) -> Int {
  crews.sum(crew => Int(crew.bins.get(block) else 0))
}
