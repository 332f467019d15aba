// One day of the harvest: the supervisor's tally, and beside it the shed's receipts.
import json { Json }
import time
import ./payroll { Slip }
import ./shed { Load, Receipt, ReceiptId }
import ./spellings { is_same_label, tidy_name }
import ./tally { BlockId, Tally, loses_only_block, unused_id }

pub data Day { key date: time.Date, tally: Tally, receipts: List<Receipt> = [] }
pub Day is Json

// All of the pay that the page shows, prints or exports comes from here.
pub fn Day.slips(self) -> List<Slip> {
  // So all that's claimed of `payroll.slips` is true of the page's pay.
  claim result == payroll.slips(@tally)

  // Nobody who has time on the day goes without pay, or gets less than its floor for that time.
  claim every name: Text {
    if payroll.minutes_typed(@tally, name) > 0 {
      any slip in result {
        slip.picker == name
          and slip.pay.total.units * 60
            >= @tally.terms.floor.units * payroll.minutes_typed(@tally, name)
      }
    }
  }

  // Nobody gets less than their bins earned, whoever else is topped up and whatever the shed says.
  claim every slip in result {
    slip.pay.total.units >= payroll.pay_earned(@tally, slip.picker)
  }

  payroll.slips(@tally)
}

pub proof fn receipts_never_change_pay(day: Day, other_receipts: List<Receipt>) {
  claim Day { ..day, receipts: other_receipts }.slips() == day.slips()
}

// Returns false, and adds nothing, if the block is gone or this ticket is already in for it. One
// ticket may cover several blocks.
pub fn Day.add_receipt(edit self, ticket: Str, block: BlockId, bins: Load) -> ignorable Bool {
  claim identical(@tally, old @tally)
  claim if result {
    @receipts.size == old @receipts.size + 1
      and @receipts[..old @receipts.size] == old @receipts
      and @receipts[old @receipts.size].block == block
      and @receipts[old @receipts.size].bins == bins
  } else {
    identical(self, old self)
  }

  // A receipt that was turned away for any other reason could hide a difference.
  claim result
    == (@tally.blocks.any(it => it.id == block)
      and (tidy_name(ticket).is_empty()
        or not (old @receipts).any(
          it => it.block == block and is_same_label(it.ticket, tidy_name(ticket))
        )))

  number = tidy_name(ticket)
  is_repeat = @receipts.any(it => it.block == block and is_same_label(it.ticket, number))
  if @tally.block(block) is none or (is_repeat and not number.is_empty()) { return false }
  id = ReceiptId(unused_id(@receipts.map(it => Int(it.id))))
  @receipts.push(Receipt { id, ticket: number, block, bins })
  true
}

pub fn Day.remove_receipt(edit self, id: ReceiptId) {
  claim identical(@tally, old @tally)
  claim every receipt in old @receipts { @receipts.has(receipt) == (receipt.id != id) }
  claim @receipts.size == (old @receipts).count(receipt => receipt.id != id)

  @receipts.retain(it => it.id != id)
}

pub fn Day.remove_block(edit self, id: BlockId) {
  claim every receipt in old @receipts { @receipts.has(receipt) == (receipt.block != id) }
  claim @receipts.size == (old @receipts).count(receipt => receipt.block != id)
  claim @date == old @date and loses_only_block(@tally, old @tally, id)

  @tally.remove_block(id)
  @receipts.retain(it => it.block != id)
}

// The slip of someone who worked, and the day that it's for.
pub data DaySlip { date: time.Date, slip: Slip }

pub fn day_slips(days: [Day]) -> List<DaySlip> {
  claim result
    == days.flat_map(day => day.slips()
      .filter(slip => slip.has_worked())
      .map(slip => DaySlip { date: day.date, slip }))
  claim result.sum(paid => paid.slip.pay.total.units)
    == days.sum(day => day.slips().sum(slip => slip.pay.total.units))

  var found = List<DaySlip>()
  for day in days {
    found.append(day.slips()
      .filter(slip => slip.has_worked())
      .map(slip => DaySlip { date: day.date, slip }))
  }

  found
}
