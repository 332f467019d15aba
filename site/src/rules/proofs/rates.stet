part of rates

// Counting the paces that are under the floor is counting the pickers who are.
proof fn count_by_paces(tally: Tally, block: BlockId, rate: Int, found: [Pace]) {
  require found.all_distinct(pace => pace.picker)
  require every name: Text {
    found.any(pace => pace.picker == name) == (minutes_in_block(tally.crews, block, name) > 0)
  }

  claim leaves_most_under(tally, block, rate)
    == (2 * found.count(pace => is_left_under(tally, block, rate, pace.picker)) > found.size)

  names = found.map(pace => pace.picker)
  pickers = pickers_in(tally.crews, block)
  same_names(names, pickers)
  prove names.count(name => is_left_under(tally, block, rate, name))
    == pickers.count(name => is_left_under(tally, block, rate, name))
}

// Rounding can give a picker more at a lower rate, but by no more than a cent on each line.
proof fn lower_rate_pays_little_more(
  crews: [Crew],
  block: BlockId,
  lower: Int,
  rate: Int,
  name: Str,
) {
  require 0 <= lower <= rate
  claim pay_in_block(crews, block, lower, name)
    <= pay_in_block(crews, block, rate, name) + lines_of(crews, name)

  if crews.last() is some(crew) {
    lower_rate_pays_little_more(crews[..crews.size - 1], block, lower, rate, name)
    on_one_line(crew, block, lower, rate, name, crew.members.size)
  }
}

proof fn on_one_line(crew: Crew, block: BlockId, lower: Int, rate: Int, name: Str, size: Int) {
  require 0 <= lower <= rate and 0 <= size <= crew.members.size
  claim range_list(0, size).sum(at => if crew.members[at].name == name {
    part_on_line(crew, block, lower, at)
  } else {
    0
  })
    <= range_list(0, size).sum(at => if crew.members[at].name == name {
      part_on_line(crew, block, rate, at)
    } else {
      0
    }) + crew.members[..size].count(member => member.name == name)

  if size > 0 {
    on_one_line(crew, block, lower, rate, name, size - 1)
    weights = sharing.weights_for(crew.members.map(member => member.minutes.get(block) else 0))
    bins = crew.bins.get(block) else 0
    apportion.less_in_all_gives_one_more_at_most(bins * lower, bins * rate, weights, size - 1)
    prove part_on_line(crew, block, lower, size - 1)
      <= part_on_line(crew, block, rate, size - 1) + 1
  }
}

proof fn same_names(a: [Text], b: [Text]) {
  require a.all_distinct(name => name) and b.all_distinct(name => name)
  require a.all(name => b.has(name)) and b.all(name => a.has(name))
  claim is_permutation(a, b)
}
