import ./pay { Terms }

// Kai and Noor are a pair, and Noor is also on a line with Yan, if he has come, or else alone.
// Each cell of their two blocks is filled in or left blank.
test "just those whose slip has nothing from a block that their team picked are pointed out" {
  var tally = Tally { terms: Terms { floor: 18 } }
  for name in ["Gala", "Fuji"] { tally.add_block(name, 30, false) }
  tally.add_team(["Kai", "Noor"])
  tally.add_team(if each(true, false) { ["Noor", "Yan"] } else { ["Noor"] })
  (pair, other) = (copy tally.crews[0].id, copy tally.crews[1].id)
  for block in copy tally.blocks {
    tally.set_bins(pair, block.id, each(0, 6))
    tally.set_minutes(pair, "Kai", block.id, each(0, 240))
    tally.set_minutes(pair, "Noor", block.id, each(0, 180))
    tally.set_minutes(other, "Noor", block.id, each(0, 60))
  }

  slips = payroll.slips(tally)
  found = find(tally, slips)
  for slip in slips.filter(it => it.picker != "Yan") {
    is_listed = found.has(:no_share(slip.picker))
    for block in tally.blocks {
      has_missed = tally.bins_in(block.id) > 0
        and slip.shares.all(it => it.block != block.id or (it.bins == 0 and it.minutes == 0))
      expect found.count(it => it == :no_share_in(slip.picker, block.name))
        == if has_missed and not is_listed { 1 } else { 0 }
    }
  }
}
