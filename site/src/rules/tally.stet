// What the supervisor types for one day: the blocks, who picked with whom, their bins and their
// hours. A picker is known by their name, and may be on several lines.
import unicode
import ./amounts { Bins, Minutes, Money, Rate }
import ./pay { Terms }
import ./payroll

pub type BlockId = distinct Int
pub type CrewId = distinct Int

pub data Block { key id: BlockId, name: Text, rate: Rate, is_sparse: Bool = false }

pub data Member { key name: Text, minutes: Map<BlockId, Minutes> = Map() }

// People who fill bins together. Someone who picks alone is a crew of one.
pub data Crew { key id: CrewId, members: List<Member>, bins: Map<BlockId, Bins> = Map() }
  where members.size >= 1

pub data Tally {
  terms: Terms,
  sparse_bonus: Rate = 5,
  blocks: List<Block> = [],
  crews: List<Crew> = [],
}

pub fn Member.minutes_in(self, block: BlockId) -> Minutes { @minutes.get(block) else 0 }

pub fn Crew.bins_in(self, block: BlockId) -> Bins { @bins.get(block) else 0 }

pub fn Crew.minutes_in(self, block: BlockId) -> Int {
  @members.sum(member => Int(member.minutes_in(block)))
}

pub fn Crew.is_team(self) -> Bool { @members.size > 1 }

pub fn Crew.names(self) -> List<Text> { @members.map(member => member.name) }

pub fn Crew.is_blank(self) -> Bool {
  @bins.is_empty() and @members.all(member => member.minutes.is_empty())
}

// What one bin from this block pays.
pub fn Tally.bin_rate(self, block: Block) -> Money {
  claim result.units == block.rate.units + if block.is_sparse { @sparse_bonus.units } else { 0 }
  claim if block.is_sparse { result > block.rate }

  if block.is_sparse { block.rate + @sparse_bonus } else { block.rate }
}

pub fn Tally.bins_in(self, block: BlockId) -> Int { @crews.sum(crew => Int(crew.bins_in(block))) }

pub fn Tally.minutes_in(self, block: BlockId) -> Int { @crews.sum(crew => crew.minutes_in(block)) }

pub fn Tally.block(self, id: BlockId) -> edit Block? {
  @blocks.first_where(block => block.id == id)
}

pub fn Tally.crew(self, id: CrewId) -> edit Crew? { @crews.first_where(crew => crew.id == id) }

// Each name comes once, in the order of the lines.
pub fn Tally.pickers(self) -> List<Text> {
  var names = List<Text>()
  for name in @crews.flat_map(crew => crew.names()) {
    if not names.has(name) { names.push(name) }
  }

  names
}

// Another tab may have removed the line or the block, and then these two do nothing.
pub fn Tally.set_bins(edit self, crew_id: CrewId, block: BlockId, bins: Bins) {
  claim only_bins_differ(self, old self, crew_id, block)
  claim if @blocks.any(it => it.id == block) and @crew(crew_id) is some(line) {
    (line.bins.get(block) else 0) == bins
  }

  if @block(block) is none { return }
  edit crew = @crew(crew_id) else return
  if bins == 0 { _ = crew.bins.swap_remove(block) } else { crew.bins[block] = bins }
}

pub fn Tally.set_minutes(edit self, crew_id: CrewId, name: Str, block: BlockId, minutes: Minutes) {
  claim only_hours_differ(self, old self, crew_id, name, block)
  claim if @blocks.any(it => it.id == block)
      and @crew(crew_id) is some(line)
      and line.members.first_where(it => it.name == name) is some(found) {
    (found.minutes.get(block) else 0) == minutes
  }

  // So the floor still covers all the time that it did for everyone else.
  claim every other: Text {
    other == name or payroll.minutes_typed(self, other) == payroll.minutes_typed(old self, other)
  }

  if @block(block) is none { return }
  edit crew = @crew(crew_id) else return
  edit member = crew.members.first_where(member => member.name == name) else return
  if minutes == 0 { _ = member.minutes.swap_remove(block) } else { member.minutes[block] = minutes }
}

pub fn Tally.add_block(edit self, name: Str, rate: Rate, is_sparse: Bool) -> ignorable BlockId {
  id = (@blocks.map(block => block.id).max() else 0) + 1
  @blocks.push(Block { id, name, rate, is_sparse })
  id
}

pub fn Tally.change_block(edit self, changed: Block) {
  if edit @block(changed.id) is some(block) { block = changed }
}

// Its bins and hours go too, or the next block to get this id would inherit them.
pub fn Tally.remove_block(edit self, id: BlockId) {
  @blocks.retain(block => block.id != id)
  for edit crew in @crews {
    _ = crew.bins.swap_remove(id)
    for edit member in crew.members { _ = member.minutes.swap_remove(id) }
  }
}

// Gives a line of their own to each of these people who hasn't got one.
pub fn Tally.add_pickers(edit self, typed: [Text]) {
  for name in spelled_as_known(typed, @pickers()) {
    if not @crews.any(crew => crew.names() == [name]) { @add_crew([name]) }
  }
}

pub fn Tally.add_team(edit self, typed: [Text]) {
  names = spelled_as_known(typed, @pickers())
  if names.size < 2 { return @add_pickers(names) }
  @drop_unused_lines(names, @add_crew(names))
}

// Those who stay keep their hours. Someone who leaves, and is on no other line, gets a blank one.
pub fn Tally.set_members(edit self, id: CrewId, typed: [Text]) {
  before = @pickers()
  names = spelled_as_known(typed, before)
  if names.is_empty() { return }
  edit crew = @crew(id) else return
  crew.members = names.map(name => {
    crew.members.first_where(member => member.name == name) else Member { name }
  })

  @drop_unused_lines(names, id)
  after = @pickers()
  @add_pickers(before.filter(name => not after.has(name)))
}

pub fn Tally.remove_crew(edit self, id: CrewId) { @crews.retain(crew => crew.id != id) }

// Returns false if the name is blank or someone else's, since two people would then be paid as one.
pub fn Tally.rename_picker(edit self, name: Str, typed: Str) -> ignorable Bool {
  new_name = tidy_name(typed)
  is_taken = @pickers().any(other => other != name and is_same_name(other, new_name))
  if new_name.is_empty() or is_taken { return false }
  for edit crew in @crews {
    for edit member in crew.members {
      if member.name == name { member.name = new_name }
    }
  }

  true
}

// The same people, blocks and rates, with nothing picked yet.
pub fn Tally.cleared(self) -> Tally {
  crews =
    @crews.map(crew => Crew { id: crew.id, members: crew.names().map(name => Member { name }) })
  Tally { ..self, crews }
}

fn Tally.add_crew(edit self, names: [Text]) -> ignorable CrewId {
  id = (@crews.map(crew => crew.id).max() else 0) + 1
  @crews.push(Crew { id, members: names.map(name => Member { name }) })
  id
}

// People who join a crew no longer need a line of their own, unless something is typed on it.
fn Tally.drop_unused_lines(edit self, names: [Text], joined: CrewId) {
  @crews.retain(crew => {
    crew.id == joined
      or crew.is_team()
      or not crew.is_blank()
      or not names.has(crew.members[0].name)
  })
}

pub fn tidy_name(typed: Str) -> Text { unicode.trim(typed).words().list().join(" ") }

pub fn is_same_name(a: Str, b: Str) -> Bool { unicode.name_key(a) == unicode.name_key(b) }

// Drops blanks and repeats, and makes " ana  ruiz" the "Ana Ruiz" who's already known.
pub fn spelled_as_known(typed: [Text], known: [Text]) -> List<Text> {
  var names = List<Text>()
  for name in typed.map(name => tidy_name(name)) {
    if name.is_empty() or names.any(other => is_same_name(other, name)) { continue }
    names.push(known.first_where(other => is_same_name(other, name)) else name)
  }

  names
}

// Whether two tallies are the same but for one line's bins in one block.
pub spec fn only_bins_differ(after: Tally, before: Tally, id: CrewId, block: BlockId) -> Bool {
  only_lines_differ(after, before)
    and after.crews.size == before.crews.size
    and every i, was in before.crews {
      now = after.crews[i]
      identical(now, Crew { ..was, bins: now.bins }) and every other: BlockId {
        (was.id == id and other == block) or now.bins.get(other) == was.bins.get(other)
      }
    }
}

// Whether two tallies are the same but for one picker's hours on one line, in one block.
pub spec fn only_hours_differ(
  after: Tally,
  before: Tally,
  id: CrewId,
  name: Str,
  block: BlockId,
) -> Bool {
  only_lines_differ(after, before)
    and after.crews.size == before.crews.size
    and every i, was in before.crews {
      now = after.crews[i]
      now.id == was.id
        and identical(now.bins, was.bins)
        and now.members.size == was.members.size
        and every j, member in was.members {
          now.members[j].name == member.name and every other: BlockId {
            (was.id == id and member.name == name and other == block)
              or now.members[j].minutes.get(other) == member.minutes.get(other)
          }
        }
    }
}

pub spec fn only_lines_differ(after: Tally, before: Tally) -> Bool {
  identical(after, Tally { ..before, crews: after.crews })
}
