// A file that holds every day, payment and limit, to keep safe or to take to another device.
import json { Json }
import ./day { Day }
import ./ledger { Ledger, OwnLimit, Payment }
import ./spellings { case_key, label_key, tidy_name }
import ./tally { Crew, Tally }

pub data Backup {
  apple_picking_days: List<Day>,
  payments: List<Payment> = [],
  limits: List<OwnLimit> = [],
}

Backup is Json { is_saved = true }

pub fn write(take days: List<Day>, ledger: Ledger) -> Text {
  json.encode(Backup {
    apple_picking_days: days,
    payments: ledger.payments.values(),
    limits: ledger.limits,
  })
}

// Returns none unless the whole file makes sense.
pub fn parse(text: Str) -> Backup? {
  // No restored day has names such as Kai and kai, or two blocks that would pay the same bins.
  claim if result is some(restored) {
    every day in restored.apple_picking_days {
      day.tally.pickers().all_distinct(name => case_key(name))
        and day.tally.blocks.all_distinct(block => block.id)
    }
  }

  file = try json.try_decode<Backup>(text)
  days = file.apple_picking_days
  makes_sense = are_distinct(days.map(day => day.date))
    and days.all(day => is_sound(day))
    and are_distinct(file.payments.map(payment => payment.id))
    and file.payments.all(payment => is_sound_payment(payment))
    and are_distinct(file.limits.map(own => own.week))
    and file.limits.all(own => own.week == own.week.monday())
  if makes_sense { file } else { none }
}

// This isn't `name_key`, since an old payment may be to two spellings of one picker.
fn is_sound_payment(payment: Payment) -> Bool {
  payment.week == payment.week.monday()
    and are_distinct(payment.payouts.map(it => label_key(it.picker)))
}

// No edit makes a day fail this, but a file may have been edited by hand, and an earlier version
// restored those whatever their names were. A repeated id could have bins paid twice, and one that
// names no block could leave them unpaid.
pub fn is_sound(day: Day) -> Bool {
  are_distinct(day.tally.blocks.map(block => block.id))
    and are_distinct(day.tally.crews.map(crew => crew.id))
    and are_distinct(day.receipts.map(receipt => receipt.id))
    and are_sound_names(day.tally.pickers())
    and day.tally.crews.all(crew => is_sound_crew(crew, day.tally))
    and day.receipts.all(receipt => day.tally.block(receipt.block) is not none)
}

// Pay goes by the exact name, so "Kai" and "kai" would get a slip each. A name that's blank or has
// spare spaces wouldn't be found again when its team was changed, and would lose its hours.
// This isn't `name_key` either, since an old day may have one picker's other spellings. The day
// then has a warning.
fn are_sound_names(names: [Text]) -> Bool {
  are_distinct(names.map(name => case_key(name)))
    and names.all(name => not name.is_empty() and name == tidy_name(name))
}

fn is_sound_crew(crew: Crew, of: Tally) -> Bool {
  blocks = crew.bins.keys() + crew.members.flat_map(member => member.minutes.keys())
  are_distinct(crew.names()) and blocks.all(id => of.block(id) is not none)
}

fn are_distinct<T: Key + Copy + Owned>(items: [T]) -> Bool { Set.of(items).size == items.size }
