// What the supervisor types for one day: the blocks, who picked with whom, their bins and their
// hours. A picker is known by their name, and may be on several lines.
import ./amounts { Bins, Minutes, Money, Rate }
import ./pay { Terms }
import ./payroll
import ./spellings { is_same_name, name_key, spelled_as_known, tidy_name }

part proofs/tally

pub type BlockId = distinct Int
pub type CrewId = distinct Int

pub data Block { key id: BlockId, name: Text, rate: Rate, is_sparse: Bool = false }

pub data Member { key name: Text, minutes: Map<BlockId, Minutes> = Map() }

// People who fill bins together. Someone who picks alone is a crew of one.
pub data Crew { key id: CrewId, members: List<Member>, bins: Map<BlockId, Bins> = Map() }
  where members.size >= 1

pub data Tally {
  terms: Terms,
  sparse_bonus: Rate = 5,
  blocks: List<Block> = [],
  crews: List<Crew> = [],
}

pub fn Member.minutes_in(self, block: BlockId) -> Minutes { @minutes.get(block) else 0 }

pub fn Crew.bins_in(self, block: BlockId) -> Bins { @bins.get(block) else 0 }

pub fn Crew.minutes_in(self, block: BlockId) -> Int {
  @members.sum(member => Int(member.minutes_in(block)))
}

pub fn Crew.is_team(self) -> Bool { @members.size > 1 }

pub fn Crew.names(self) -> List<Text> { @members.map(member => member.name) }

pub fn Crew.is_blank(self) -> Bool {
  @bins.is_empty() and @members.all(member => member.minutes.is_empty())
}

// What one bin from this block pays.
pub fn Tally.bin_rate(self, block: Block) -> Money {
  claim result.units == block.rate.units + if block.is_sparse { @sparse_bonus.units } else { 0 }
  claim if block.is_sparse { result > block.rate }

  if block.is_sparse { block.rate + @sparse_bonus } else { block.rate }
}

pub fn Tally.bins_in(self, block: BlockId) -> Int { @crews.sum(crew => Int(crew.bins_in(block))) }

pub fn Tally.minutes_in(self, block: BlockId) -> Int { @crews.sum(crew => crew.minutes_in(block)) }

pub fn Tally.block(self, id: BlockId) -> edit Block? {
  @blocks.first_where(block => block.id == id)
}

pub fn Tally.crew(self, id: CrewId) -> edit Crew? { @crews.first_where(crew => crew.id == id) }

// Each name comes once, in the order of the lines.
pub fn Tally.pickers(self) -> List<Text> {
  claim result.all_distinct(name => name)
  claim every name: Text { result.has(name) == is_listed(@crews, name) }

  var names = List<Text>()
  for name in @crews.flat_map(crew => crew.names()) {
    if not names.has(name) { names.push(name) }
  }

  names
}

// Another tab may have removed the line or the block, and then these two do nothing.
pub fn Tally.set_bins(edit self, crew_id: CrewId, block: BlockId, bins: Bins) {
  claim only_bins_differ(self, old self, crew_id, block)
  claim if @blocks.any(it => it.id == block) and @crew(crew_id) is some(line) {
    (line.bins.get(block) else 0) == bins
  }

  if @block(block) is none { return }
  edit crew = @crew(crew_id) else return
  if bins == 0 { _ = crew.bins.swap_remove(block) } else { crew.bins[block] = bins }
}

pub fn Tally.set_minutes(edit self, crew_id: CrewId, name: Str, block: BlockId, minutes: Minutes) {
  claim only_hours_differ(self, old self, crew_id, name, block)
  claim if @blocks.any(it => it.id == block)
      and @crew(crew_id) is some(line)
      and line.members.first_where(it => it.name == name) is some(found) {
    (found.minutes.get(block) else 0) == minutes
  }

  // So the floor still covers all the time that it did for everyone else.
  claim every other: Text {
    other == name or payroll.minutes_typed(self, other) == payroll.minutes_typed(old self, other)
  }

  if @block(block) is none { return }
  edit crew = @crew(crew_id) else return
  edit member = crew.members.first_where(member => member.name == name) else return
  if minutes == 0 { _ = member.minutes.swap_remove(block) } else { member.minutes[block] = minutes }
}

pub fn Tally.add_block(edit self, name: Str, rate: Rate, is_sparse: Bool) -> ignorable BlockId {
  claim identical(self, Tally { ..old self, blocks: @blocks })
  claim @blocks == old @blocks + [Block { id: result, name, rate, is_sparse }]

  // Two blocks with one id would each pay for the same bins.
  claim (old @blocks).all(block => block.id != result)

  id = BlockId(unused_id(@blocks.map(block => Int(block.id))))
  @blocks.push(Block { id, name, rate, is_sparse })
  id
}

pub fn Tally.change_block(edit self, changed: Block) {
  claim identical(self, Tally { ..old self, blocks: @blocks }) and @blocks.size == old @blocks.size
  claim every i, was in old @blocks {
    @blocks[i].id == was.id and (was.id == changed.id or @blocks[i] == was)
  }

  claim if @block(changed.id) is some(block) { block == changed }

  if edit @block(changed.id) is some(block) { block = changed }
}

// Its bins and hours go too, or the next block to get this id would inherit them.
pub fn Tally.remove_block(edit self, id: BlockId) {
  claim loses_only_block(self, old self, id)

  @blocks.retain(block => block.id != id)
  for edit crew in @crews { crew.forget(id) }
}

fn Crew.forget(edit self, block: BlockId) {
  claim loses_only(self, old self, block)

  _ = @bins.swap_remove(block)
  for edit member in @members { _ = member.minutes.swap_remove(block) }
}

// Gives a line of their own to each of these people who hasn't got one.
pub fn Tally.add_pickers(edit self, typed: [Text]) {
  claim only_lines_differ(self, old self) and adds_blank_lines(@crews, old @crews)
  claim every name in spelled_as_known(typed, (old self).pickers()) { has_line_for(@crews, [name]) }

  names = spelled_as_known(typed, @pickers())
  for done, name in names {
    invariant every added in names[..done] { has_line_for(@crews, [added]) }

    if not @crews.any(crew => crew.names() == [name]) { @add_crew([name]) }
  }
}

pub fn Tally.add_team(edit self, typed: [Text]) {
  claim only_lines_differ(self, old self)
  claim identical(
    @crews.filter(crew => has_work(crew)),
    (old @crews).filter(crew => has_work(crew)),
  )

  spec chosen = spelled_as_known(typed, (old self).pickers())
  claim if chosen.size >= 2 { has_line_for(@crews, chosen) }

  names = spelled_as_known(typed, @pickers())
  if names.size < 2 { return @add_pickers(names) }
  id = @add_crew(names)
  spec added = @crews
  @drop_unused_lines(names, id)
  proof narrow_filter(
    @crews,
    added,
    crew => crew.id == id or has_work(crew),
    crew => has_work(crew),
  )
}

// Those who stay keep their hours. Someone who leaves, and is on no other line, gets a blank one.
pub fn Tally.set_members(edit self, id: CrewId, typed: [Text]) {
  claim only_lines_differ(self, old self)
  claim identical(
    @crews.filter(crew => crew.id != id and has_work(crew)),
    (old @crews).filter(crew => crew.id != id and has_work(crew)),
  )

  // The line itself keeps its bins, and whoever stays on it keeps their hours.
  claim if (old self).crew(id) is some(was) { @crew(id) is some(now) and keeps_work(now, was) }

  spec chosen = spelled_as_known(typed, (old self).pickers())
  claim if chosen.size > 0 and @crew(id) is some(now) {
    now.members.map(member => member.name) == chosen
  }

  claim if (old self).crew(id) is none { identical(self, old self) }

  before = @pickers()
  names = spelled_as_known(typed, before)
  if names.is_empty() { return }
  edit crew = @crew(id) else return
  crew.members = names.map(name => {
    crew.members.first_where(member => member.name == name) else Member { name }
  })

  spec changed = @crews
  prove identical(
    changed.filter(it => it.id != id and has_work(it)),
    (old @crews).filter(it => it.id != id and has_work(it)),
  )
  @drop_unused_lines(names, id)
  spec kept = @crews
  proof narrow_filter(
    kept,
    changed,
    it => it.id == id or has_work(it),
    it => it.id != id and has_work(it),
  )
  proof narrow_filter(kept, changed, it => it.id == id or has_work(it), it => it.id == id)
  after = @pickers()
  @add_pickers(before.filter(name => not after.has(name)))
  proof blank_lines_add_no_work(@crews, kept, id)
  proof first_is_in_filter(changed, id)
  proof first_is_in_filter(kept, id)
}

pub fn Tally.remove_crew(edit self, id: CrewId) {
  claim only_lines_differ(self, old self)
  claim @crews.all(crew => crew.id != id)
    and @crews.size == (old @crews).count(crew => crew.id != id)
  claim every was in old @crews { was.id == id or @crews.any(crew => identical(crew, was)) }

  @crews.retain(crew => crew.id != id)
}

// Returns false if the name is blank or someone else's, since two people would then be paid as one.
// Two spellings of one name, which only an old day can have, may be joined unless they share a
// line.
pub fn Tally.rename_picker(edit self, name: Str, typed: Str) -> ignorable Bool {
  claim result or identical(self, old self)
  claim only_lines_differ(self, old self) and @crews.size == old @crews.size
  claim if result {
    every i, was in old @crews { is_renamed(@crews[i], was, name, tidy_name(typed)) }
  }

  // Nobody's hours or bins end up under someone else's name, and any other name is accepted.
  spec new_key = name_key(tidy_name(typed))
  claim if result and new_key != name_key(name) { not is_listed(old @crews, tidy_name(typed)) }

  claim result
    == (not tidy_name(typed).is_empty() and every crew in old @crews {
      (new_key == name_key(name) and crew.members.all(it => it.name != name))
        or crew.members.all(it => it.name == name or name_key(it.name) != new_key)
    })

  new_name = tidy_name(typed)
  is_respelling = is_same_name(name, new_name)
  is_taken = @crews.any(
    crew => (not is_respelling or crew.members.any(it => it.name == name))
      and crew.members.any(it => it.name != name and is_same_name(it.name, new_name))
  )
  if new_name.is_empty() or is_taken { return false }
  for done, edit crew in @crews {
    invariant every i, was in old @crews {
      if i < done { is_renamed(@crews[i], was, name, new_name) } else { identical(@crews[i], was) }
    }

    spec line = crew
    for at, edit member in crew.members {
      invariant every j, was in line.members {
        identical(crew.members[j].minutes, was.minutes)
          and crew.members[j].name == if j < at and was.name == name { new_name } else { was.name }
      }

      if member.name == name { member.name = new_name }
    }
  }

  true
}

// The same people, blocks and rates, with nothing picked yet and no standby.
pub fn Tally.cleared(self) -> Tally {
  claim only_lines_differ(result, Tally { ..self, terms: Terms { ..@terms, standby_minutes: 0 } })
  claim result.crews.size == @crews.size
  claim every i, crew in result.crews {
    crew.id == @crews[i].id
      and crew.members.map(it => it.name) == @crews[i].members.map(it => it.name)
  }

  // Nothing from one day is paid again on the next.
  claim result.crews.all(crew => not has_work(crew))

  crews =
    @crews.map(crew => Crew { id: crew.id, members: crew.names().map(name => Member { name }) })
  Tally { ..self, terms: @terms.without_standby(), crews }
}

fn Tally.add_crew(edit self, names: [Text]) -> ignorable CrewId {
  require names.size >= 1
  claim only_lines_differ(self, old self) and adds_blank_lines(@crews, old @crews)
  claim (old @crews).all(crew => crew.id != result)
  claim @crews.size == old @crews.size + 1 and @crews[old @crews.size].id == result
  claim @crews[old @crews.size].members.map(member => member.name) == names

  id = CrewId(unused_id(@crews.map(crew => Int(crew.id))))
  @crews.push(Crew { id, members: names.map(name => Member { name }) })
  id
}

// People who join a crew no longer need a line of their own, unless something is typed on it.
fn Tally.drop_unused_lines(edit self, names: [Text], joined: CrewId) {
  claim only_lines_differ(self, old self)
  claim identical(
    @crews.filter(crew => crew.id == joined or has_work(crew)),
    (old @crews).filter(crew => crew.id == joined or has_work(crew)),
  )

  proof filter_twice(
    @crews,
    crew => crew.id == joined or not is_unused(crew, names),
    crew => crew.id == joined or has_work(crew),
  )
  @crews.retain(crew => crew.id == joined or not is_unused(crew, names))
}

fn is_unused(crew: Crew, names: [Text]) -> Bool {
  not crew.is_team() and crew.is_blank() and names.has(crew.members[0].name)
}

// This doesn't count on from the largest, since a restored day's ids may be any numbers.
pub fn unused_id(taken: [Int]) -> Int {
  claim not taken.has(result)

  var id = taken.size + 1
  while taken.has(id) { id += 1 }
  id
}

// Whether two tallies are the same but for one line's bins in one block.
pub spec fn only_bins_differ(after: Tally, before: Tally, id: CrewId, block: BlockId) -> Bool {
  only_lines_differ(after, before)
    and after.crews.size == before.crews.size
    and every i, was in before.crews {
      now = after.crews[i]
      identical(now, Crew { ..was, bins: now.bins }) and every other: BlockId {
        (was.id == id and other == block) or now.bins.get(other) == was.bins.get(other)
      }
    }
}

// Whether two tallies are the same but for one picker's hours on one line, in one block.
pub spec fn only_hours_differ(
  after: Tally,
  before: Tally,
  id: CrewId,
  name: Str,
  block: BlockId,
) -> Bool {
  only_lines_differ(after, before)
    and after.crews.size == before.crews.size
    and every i, was in before.crews {
      now = after.crews[i]
      now.id == was.id
        and identical(now.bins, was.bins)
        and now.members.size == was.members.size
        and every j, member in was.members {
          now.members[j].name == member.name and every other: BlockId {
            (was.id == id and member.name == name and other == block)
              or now.members[j].minutes.get(other) == member.minutes.get(other)
          }
        }
    }
}

pub spec fn only_lines_differ(after: Tally, before: Tally) -> Bool {
  identical(after, Tally { ..before, crews: after.crews })
}

// Whether any bins or hours are typed on this line.
pub spec fn has_work(crew: Crew) -> Bool {
  crew.bins.size > 0 or crew.members.any(member => member.minutes.size > 0)
}

spec fn is_listed(crews: [Crew], name: Str) -> Bool {
  crews.any(crew => crew.members.any(member => member.name == name))
}

spec fn has_line_for(crews: [Crew], names: [Text]) -> Bool {
  crews.any(crew => crew.members.map(member => member.name) == names)
}

spec fn adds_blank_lines(after: [Crew], before: [Crew]) -> Bool {
  after.size >= before.size
    and identical(after[..before.size], before)
    and after[before.size..].all(crew => not has_work(crew))
}

spec fn is_renamed(now: Crew, was: Crew, from: Str, to: Str) -> Bool {
  now.id == was.id
    and identical(now.bins, was.bins)
    and now.members.size == was.members.size
    and every j, member in was.members {
      identical(now.members[j].minutes, member.minutes)
        and now.members[j].name == if member.name == from { to } else { member.name }
    }
}

// Whether the bins are the same, and each member has the hours that they had, or none if they're
// new.
spec fn keeps_work(now: Crew, was: Crew) -> Bool {
  identical(now.bins, was.bins) and every member in now.members {
    was.members.any(it => identical(it, member))
      or (member.minutes.size == 0 and was.members.all(it => it.name != member.name))
  }
}

// Whether the tally is as it was, but without this block and its bins and hours.
pub spec fn loses_only_block(after: Tally, before: Tally, id: BlockId) -> Bool {
  identical(after, Tally { ..before, blocks: after.blocks, crews: after.crews })
    and after.blocks.size == before.blocks.count(block => block.id != id)
    and (every block in before.blocks { after.blocks.has(block) == (block.id != id) })
    and after.crews.size == before.crews.size
    and every i, was in before.crews { loses_only(after.crews[i], was, id) }
}

// Whether the line is as it was, but with nothing in this block.
spec fn loses_only(now: Crew, was: Crew, lost: BlockId) -> Bool {
  now.id == was.id
    and now.members.size == was.members.size
    and (every block: BlockId {
      now.bins.get(block) == if block == lost { none } else { was.bins.get(block) }
    })
    and every j, member in was.members {
      now.members[j].name == member.name and every block: BlockId {
        now.members[j].minutes.get(block)
          == if block == lost { none } else { member.minutes.get(block) }
      }
    }
}
