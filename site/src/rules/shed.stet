// Compares the tally with the packing shed's receipts. Nothing here changes a tally or any pay.
import ./amounts { Bins }
import ./tally { Block, BlockId, Tally }

pub type ReceiptId = distinct Int
pub type Load = Bins where it >= 1

// `ticket` is the shed's own number for it, and may be blank.
pub data Receipt { key id: ReceiptId, ticket: Text, block: BlockId, bins: Load }

// A block is `waiting` if it has bins and the shed has sent no receipt for it.
pub type Verdict = unpicked | waiting | agrees | shed_has_fewer(Int) | shed_has_more(Int)

pub data Comparison { block: Block, tallied: Int, received: Int }

// How the whole day stands with the shed, and the blocks that make it so.
pub type Standing = differs(List<Block>) | waits_for(List<Block>) | all_agree | nothing_picked

pub fn compare(tally: Tally, receipts: [Receipt]) -> List<Comparison> {
  claim result.size == tally.blocks.size
  claim every i, block in tally.blocks {
    result[i].block == block
      and result[i].tallied == tally.crews.sum(crew => Int(crew.bins.get(block.id) else 0))
      and result[i].received == receipts.filter(it => it.block == block.id).sum(it => Int(it.bins))
  }

  var comparisons = List<Comparison>()
  for block in tally.blocks {
    received = receipts.filter(it => it.block == block.id).sum(it => Int(it.bins))
    comparisons.push(Comparison { block, tallied: tally.bins_in(block.id), received })
  }

  comparisons
}

pub fn Comparison.verdict(self) -> Verdict {
  // A difference is never passed over, and is reported at its true size.
  claim (result is :agrees | :unpicked) == (@tallied == @received)
  claim (result is :unpicked) == (@tallied == 0 and @received == 0)
  claim (result is :waiting) == (@received == 0 and @tallied != 0)
  claim if result is :shed_has_fewer(bins) { bins > 0 and @received + bins == @tallied }
  claim if result is :shed_has_more(bins) { bins > 0 and @received - bins == @tallied }

  if @received == 0 {
    return if @tallied == 0 { :unpicked } else { :waiting }
  }

  if @received < @tallied { return :shed_has_fewer(@tallied - @received) }
  if @received > @tallied { return :shed_has_more(@received - @tallied) }
  :agrees
}

pub fn Comparison.disagrees(self) -> Bool {
  claim result == (@received != 0 and @received != @tallied)

  @verdict() is :shed_has_fewer(_) | :shed_has_more(_)
}

pub fn standing(all: [Comparison]) -> Standing {
  // A difference is reported with every block that has one, whatever else is waiting or agrees.
  spec wrong = all.filter(it => it.received != 0 and it.received != it.tallied)
  claim (result is :differs(_)) == (wrong.size > 0)
  claim if result is :differs(blocks) { blocks == wrong.map(it => it.block) }
  claim if result is :waits_for(blocks) {
    blocks.size > 0 and blocks == all.filter(it => it.received != it.tallied).map(it => it.block)
  }

  // The day never looks settled while any block's bins aren't just what the shed received.
  claim (result is :all_agree | :nothing_picked) == all.all(it => it.received == it.tallied)
  claim (result is :nothing_picked) == all.all(it => it.received == 0 and it.tallied == 0)

  differing = all.filter(it => it.disagrees()).map(it => it.block)
  if not differing.is_empty() { return :differs(differing) }
  waiting = all.filter(it => it.verdict() == :waiting).map(it => it.block)
  if not waiting.is_empty() { return :waits_for(waiting) }
  if all.any(it => it.verdict() == :agrees) { :all_agree } else { :nothing_picked }
}

// If one block is short by just what another is over, a load may have gone under the wrong name.
pub fn likely_mix_up(short: Comparison, all: [Comparison]) -> Block? {
  :shed_has_fewer(bins) = short.verdict() else return none
  all.first_where(other => other.verdict() == :shed_has_more(bins))?.block
}
