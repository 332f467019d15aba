// One picker's pay for one day: piece pay, paid breaks, standby, and the top-up to the hourly
// floor.
import ./amounts { Money, Rate }

pub type BreakMinutes = Int where 0 <= it <= 60, "must be from 0 to 60"
pub type BreakInterval = Int where 1 <= it <= 12, "must be from 1 to 12"
pub type StandbyMinutes = Int where 0 <= it <= 12 * 60

// What everyone is owed for their time, however much they pick.
pub data Terms {
  floor: Rate,
  break_minutes: BreakMinutes = 10,
  break_every_hours: BreakInterval = 4,
  standby_minutes: StandbyMinutes = 0,
  standby_rate: Rate = 15,
}

pub fn Terms.without_standby(self) -> Terms { Terms { ..self, standby_minutes: 0 } }

// A blank is no standby.
pub fn read_standby(typed: Str) -> StandbyMinutes? {
  StandbyMinutes.of(try amounts.read_hours(typed))
}

// Only `Pay.new` can make one of these, so every Pay on the page keeps these claims.
pub type Pay {
  pub readonly floor: Rate,
  pub readonly work_minutes: Size,
  pub readonly break_minutes: Size,
  pub readonly standby_minutes: Size,
  pub readonly piece: Money,
  pub readonly breaks: Money,
  pub readonly standby: Money,
  pub readonly top_up: Money,
  pub readonly total: Money,
}
  // Nobody gets less than the floor for their hours, breaks and standby, by even part of a cent.
  claim @total.units * 60 >= @floor.units * (@work_minutes + @break_minutes + @standby_minutes)
  // Nor does standby pay go towards the floor for their other time.
  claim (@total.units - @standby.units) * 60 >= @floor.units * (@work_minutes + @break_minutes)
  // Breaks, standby and top-ups are added to the piece pay, and nothing is ever taken off it.
  claim @total.units == @piece.units + @breaks.units + @standby.units + @top_up.units
  claim @piece >= 0 and @breaks >= 0 and @standby >= 0 and @top_up >= 0
  // A top-up is no more than it takes: a cent less would be under one of those two.
  claim @top_up == 0
    or (@total.units - 1) * 60 < @floor.units * (@work_minutes + @break_minutes + @standby_minutes)
    or (@total.units - @standby.units - 1) * 60 < @floor.units * (@work_minutes + @break_minutes)

// This is given nothing about any other picker, so a top-up can't come out of their pay.
pub fn Pay.new(terms: Terms, work_minutes: Size, piece: Money) -> Pay {
  require piece >= 0
  claim result.floor == terms.floor and result.work_minutes == work_minutes
  claim result.piece == piece
  claim result.break_minutes == breaks_earned(terms, work_minutes) * terms.break_minutes

  // A break is paid at no less than the floor, and no less than picking through it would have been.
  claim result.breaks.units * 60 >= terms.floor.units * result.break_minutes
  claim result.breaks.units * work_minutes >= piece.units * result.break_minutes

  // Nor is it paid at more: a cent less would be under one of those two.
  claim (result.breaks.units - 1) * 60 < terms.floor.units * result.break_minutes
    or (result.breaks.units - 1) * work_minutes < piece.units * result.break_minutes
      and work_minutes > 0
  claim if result.break_minutes == 0 { result.breaks == 0 }

  // Only those with hours get standby, at its own rate and rounded up to the cent.
  claim result.standby_minutes == if work_minutes > 0 { terms.standby_minutes } else { 0 }
  claim (result.standby.units - 1) * 60
    < terms.standby_rate.units * result.standby_minutes
    <= result.standby.units * 60

  break_minutes = breaks_earned(terms, work_minutes) * terms.break_minutes
  at_own_pace = if work_minutes > 0 { pro_rata(piece, break_minutes, work_minutes) } else { 0 }
  breaks = max(at_own_pace, pro_rata(terms.floor, break_minutes, 60))
  earned = piece + breaks
  for_picking = max(earned, pro_rata(terms.floor, work_minutes + break_minutes, 60))

  // The standby rate may be under the floor, which has to cover that time as well.
  standby_minutes = if work_minutes > 0 { terms.standby_minutes } else { 0 }
  standby = pro_rata(terms.standby_rate, standby_minutes, 60)
  at_floor = pro_rata(terms.floor, work_minutes + break_minutes + standby_minutes, 60)
  total = max(for_picking + standby, at_floor)
  Pay {
    floor: terms.floor,
    work_minutes,
    break_minutes,
    standby_minutes,
    piece,
    breaks,
    standby,
    top_up: total - earned - standby,
    total,
  }
}

// Filling another bin never costs a picker anything, even where it only replaces a top-up.
pub proof fn more_piece_pay_never_pays_less(terms: Terms, minutes: Size, less: Money, more: Money) {
  require 0 <= less <= more
  claim Pay(terms, minutes, less).total <= Pay(terms, minutes, more).total
}

pub proof fn standby_only_adds(terms: Terms, minutes: Size, piece: Money) {
  require piece >= 0

  spec now = Pay(terms, minutes, piece)
  spec without = Pay(Terms { ..terms, standby_minutes: 0 }, minutes, piece)
  claim now.piece == without.piece and now.work_minutes == without.work_minutes
  claim now.break_minutes == without.break_minutes and now.breaks == without.breaks

  // Nobody pays for their own standby out of a top-up.
  claim now.total.units >= without.total.units + now.standby.units

  // A top-up grows only if the day would be under the floor, which takes a rate that's under it.
  claim (now.top_up == without.top_up)
    == ((without.total.units + now.standby.units) * 60
      >= terms.floor.units * (minutes + now.break_minutes + now.standby_minutes))
  claim if terms.standby_rate >= terms.floor { now.top_up == without.top_up }
}

// There's a break for each interval that was worked, and one for what's left if that's over half.
pub fn breaks_earned(terms: Terms, work_minutes: Size) -> Size {
  claim -30 * terms.break_every_hours
    < work_minutes - result * 60 * terms.break_every_hours
    <= 30 * terms.break_every_hours

  interval = terms.break_every_hours * 60
  (work_minutes + interval / 2 - 1) / interval
}

// Returns what `minutes` come to at `amount` for every `per`. Part of a cent goes to the picker.
fn pro_rata(amount: Money, minutes: Int, per: Int) -> Money {
  require amount >= 0 and minutes >= 0 and per > 0
  claim (result.units - 1) * per < amount.units * minutes <= result.units * per

  Money.units((amount.units * minutes).ceil_div(per))
}

pub fn Pay.paid_minutes(self) -> Int { @work_minutes + @break_minutes + @standby_minutes }

// This rounds down, so that an amount just under the floor never looks as if it has reached it.
pub fn hourly(amount: Money, minutes: Int) -> Money? {
  claim (result is none) == (minutes <= 0)
  claim if amount >= 0 and result is some(shown) {
    shown.units * minutes <= amount.units * 60 < (shown.units + 1) * minutes
  }

  if minutes <= 0 { return none }
  Money.units(amount.units * 60 / minutes)
}
