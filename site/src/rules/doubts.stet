// Finds entries that look unfinished or mistyped. They're paid as they stand, and pointed out.
import time { Date }
import ./day { Day }
import ./lines { Field }
import ./payroll { Slip, minutes_in_block }
import ./spellings { name_key }
import ./tally { BlockId, Crew, Member, Tally }

const long_day_minutes = 14 * 60

pub type Doubt =
  | no_hours(names: List<Text>, block: Text)
  | no_bins(names: List<Text>, block: Text)
  | no_share(name: Text)
  | no_share_in(name: Text, block: Text)
  | long_day(name: Text, minutes: Int)
  | spellings(List<Text>)

// Returns the half of a crew's entry for a block that's blank, if the other half isn't.
pub fn missing_field(crew: Crew, block: BlockId) -> Field? {
  match (crew.bins_in(block) > 0, crew.minutes_in(block) > 0) {
    (true, false) => :hours
    (false, true) => :bins
    else => none
  }
}

pub fn find(tally: Tally, slips: [Slip]) -> List<Doubt> {
  claim every crew in tally.crews {
    every member in crew.members { warns_of_missed_bins(result, tally, crew, member) }
  }

  long_days = slips.filter(slip => slip.pay.work_minutes > long_day_minutes)
  spellings = tally.pickers().group_by(name => name_key(name)).values()
  tally.crews.flat_map(crew => about_crew(tally, crew))
    + long_days.map(slip => Doubt.long_day(slip.picker, slip.pay.work_minutes))
    + spellings.filter(names => names.size > 1).map(names => Doubt.spellings(names))
}

// Returns the dates of those days that have any doubts.
pub fn dates_to_check(days: [Day]) -> List<Date> {
  days.filter(day => not find(day.tally, day.slips()).is_empty()).map(day => day.date)
}

fn about_crew(tally: Tally, crew: Crew) -> List<Doubt> {
  claim if tally.crews.has(crew) {
    every member in crew.members { warns_of_missed_bins(result, tally, crew, member) }
  }

  var doubts = List<Doubt>()
  for block in tally.blocks {
    match missing_field(crew, block.id) else continue {
      :hours => doubts.push(:no_hours(crew.names(), block.name))
      :bins => doubts.push(:no_bins(crew.names(), block.name))
    }
  }

  doubts + crew.members.flat_map(member => about_member(tally, crew, member))
}

fn about_member(tally: Tally, crew: Crew, member: Member) -> List<Doubt> {
  claim if tally.crews.has(crew) and crew.members.has(member) {
    warns_of_missed_bins(result, tally, crew, member)
  }

  // While a block has no hours at all its bins are shared evenly, so nobody is left out yet.
  is_shared_by_time = crew.bins.size > 0 and crew.bins.all((block, _) => crew.minutes_in(block) > 0)
  if is_shared_by_time and member.minutes.is_empty() { return [:no_share(member.name)] }
  var doubts = List<Doubt>()
  for block in tally.blocks {
    if misses_bins(tally, crew, member, block.id) {
      doubts.push(:no_share_in(member.name, block.name))
    }
  }

  doubts
}

// Someone who worked the block on another line wasn't forgotten there.
fn misses_bins(tally: Tally, crew: Crew, member: Member, block: BlockId) -> Bool {
  claim if tally.crews.has(crew) and crew.members.has(member) {
    result
      == (crew.bins_in(block) > 0
        and crew.members.any(it => it.minutes_in(block) > 0)
        and minutes_in_block(tally.crews, block, member.name) == 0)
  }

  crew.bins_in(block) > 0
    and member.minutes_in(block) == 0
    and crew.minutes_in(block) > 0
    and not tally.crews.any(
      line => line.members.any(it => it.name == member.name and it.minutes_in(block) > 0)
    )
}

// Whether this member is named wherever they miss the crew's bins for want of any hours in a block.
spec fn warns_of_missed_bins(doubts: [Doubt], tally: Tally, crew: Crew, member: Member) -> Bool {
  every block in tally.blocks {
    if crew.bins_in(block.id) > 0
        and crew.members.any(it => it.minutes_in(block.id) > 0)
        and minutes_in_block(tally.crews, block.id, member.name) == 0 {
      doubts.has(:no_share_in(member.name, block.name))
        or (member.minutes.size == 0 and doubts.has(:no_share(member.name)))
    }
  }
}
