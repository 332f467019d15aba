import ./amounts { Bins, Minutes, Money }
import ./backup
import ./example_days { september }
import ./ledger { Ledger }
import ./pay { StandbyMinutes, Terms }
import ./shed { Verdict }
import ./tally { CrewId }

// Ana has 6 bins of Gala and 4 of Fuji, and nobody has picked the Cosmic.
fn picked() -> Day {
  var tally = Tally { terms: Terms { floor: 18 } }
  for name in ["Gala", "Fuji", "Cosmic"] { tally.add_block(name, 28, false) }
  tally.add_pickers(["Ana"])
  tally.set_bins(1, 1, 6)
  tally.set_bins(1, 2, 4)
  Day { date: september(24), tally }
}

fn verdicts(day: Day) -> List<Verdict> {
  shed.compare(day.tally, day.receipts).map(it => it.verdict())
}

test "receipts are added up for each block" {
  var day = picked()
  expect verdicts(day) == [:waiting, :waiting, :unpicked]
  day.add_receipt("A1", 1, 4)
  expect verdicts(day) == [:shed_has_fewer(2), :waiting, :unpicked]
  day.add_receipt("A2", 1, 2)
  day.add_receipt("A3", 3, 1)
  expect verdicts(day) == [:agrees, :waiting, :shed_has_more(1)]
  day.remove_receipt(1)
  expect verdicts(day) == [:shed_has_fewer(4), :waiting, :shed_has_more(1)]
}

test "equal totals don't hide bins that are under the wrong block" {
  var day = picked()
  day.add_receipt("", 1, 4)
  day.add_receipt("", 2, 6)
  all = shed.compare(day.tally, day.receipts)
  expect all.map(it => it.disagrees()) == [true, true, false]
  expect all.map(it => shed.likely_mix_up(it, all)?.name else "") == ["Fuji", "", ""]
}

test "a ticket counts once for a block, but receipts with no number may repeat" {
  var day = picked()
  expect day.add_receipt("a1", 1, 3) and not day.add_receipt(" A1", 1, 3)
  expect day.add_receipt("A1", 2, 3)
  expect day.add_receipt("", 1, 3) and day.add_receipt("", 1, 3)
}

test "a removed block takes its receipts with it, and gets no more" {
  var day = picked()
  day.add_receipt("A1", 3, 3)
  day.remove_block(3)
  expect not day.add_receipt("A2", 3, 3) and day.receipts.is_empty()
}

type Person = ana | bo | cy | di
data Typed { who: Person, is_shouted: Bool }

// A line, a member or a block is chosen by its position, counting round if there are fewer.
type Place = Int where 0 <= it <= 3

type Edit =
  | bins(line: Place, block: Place, bins: Bins)
  | hours(line: Place, member: Place, block: Place, minutes: Minutes)
  | add_team(List<Typed>)
  | set_members(line: Place, names: List<Typed>)
  | rename(line: Place, to: Typed)
  | remove_line(Place)
  | add_block
  | remove_block(Place)
  | add_receipt(block: Place)
  | standby(StandbyMinutes)

// What the supervisor has typed and not taken back. Names are in lower case.
data Notebook {
  bins: Map<(CrewId, BlockId), Int> = Map(),
  minutes: Map<(CrewId, Text, BlockId), Int> = Map(),
  standby_minutes: Int = 0,
}

fn spelled(typed: Typed) -> Text {
  if typed.is_shouted { " {typed.who.name.upper_ascii()} " } else { typed.who.name }
}

fn apply(edit day: Day, edit notes: Notebook, change: Edit) {
  Tally { crews, blocks, .. } = copy day.tally
  match change {
    :bins(line, block, bins) => {
      cell = (crews[line % crews.size].id, blocks[block % blocks.size].id)
      day.tally.set_bins(cell.0, cell.1, bins)
      notes.bins[cell] = bins
    }
    :hours(line, member, block, minutes) => {
      (crew, id) = (crews[line % crews.size], blocks[block % blocks.size].id)
      name = crew.members[member % crew.members.size].name
      day.tally.set_minutes(crew.id, name, id, minutes)
      notes.minutes[(crew.id, name.lower_ascii(), id)] = minutes
    }
    :add_team(names) => day.tally.add_team(names.map(spelled))
    :set_members(line, names) => {
      id = crews[line % crews.size].id
      day.tally.set_members(id, names.map(spelled))
      notes.minutes.retain(
        ((crew, name, _), _) => crew != id
          or names.is_empty()
          or names.any(it => it.who.name == name)
      )
    }
    :rename(line, to) => {
      from = crews[line % crews.size].members[0].name
      is_free = from.lower_ascii() == to.who.name
        or crews.all(crew => crew.members.all(it => it.name.lower_ascii() != to.who.name))
      expect day.tally.rename_picker(from, spelled(to)) == is_free
      if not is_free { return }
      notes.minutes = Map.of(notes.minutes.keys(), ((crew, name, block)) => {
        new_name: Text = if name == from.lower_ascii() { to.who.name } else { name }
        ((crew, new_name, block), notes.minutes[(crew, name, block)])
      })
    }
    :remove_line(line) => if crews.size > 1 {
      id = crews[line % crews.size].id
      day.tally.remove_crew(id)
      notes.bins.retain(((crew, _), _) => crew != id)
      notes.minutes.retain(((crew, _, _), _) => crew != id)
    }
    :add_block => _ = day.tally.add_block("Block", 28, false)
    :remove_block(place) => if blocks.size > 1 {
      id = blocks[place % blocks.size].id
      day.remove_block(id)
      notes.bins.retain(((_, block), _) => block != id)
      notes.minutes.retain(((_, _, block), _) => block != id)
    }
    :add_receipt(place) => expect day.add_receipt("", blocks[place % blocks.size].id, 1)
    :standby(minutes) => {
      day.tally.terms.standby_minutes = minutes
      notes.standby_minutes = minutes
    }
  }
}

// Ana and Bo have picked together, as well as Ana alone, so there's something to lose from the
// start.
const first_edits: List<Edit> = [
  :bins(0, 0, 6),
  :bins(0, 1, 4),
  :hours(0, 0, 0, 240),
  :add_team([Typed { who: :ana, is_shouted: true }, Typed { who: :bo, is_shouted: false }]),
  :bins(1, 2, 5),
  :hours(1, 0, 2, 200),
  :hours(1, 1, 2, 300),
]

test "after any edits, just what's been typed is paid, and the day can be restored" (
  edits: List<Edit>,
) {
  set_time_limit(120s)
  var day = picked(), notes = Notebook {}
  for change in first_edits { apply(edit day, edit notes, change) }
  for change in edits {
    apply(edit day, edit notes, change)
    slips = day.slips()
    expect slips.sum(slip => slip.pay.piece) == Money(28) * notes.bins.values().sum()
    for who in Person.all {
      typed = notes.minutes
        .map(((_, name, _), minutes) => if name == who.name { minutes } else { 0 })
        .sum()
      own = slips.filter(slip => slip.picker.lower_ascii() == who.name)
      expect own.size <= 1 and own.sum(slip => slip.pay.work_minutes) == typed

      // Standby is at $15 an hour, which is 25 cents a minute.
      stood_by = if typed > 0 { notes.standby_minutes } else { 0 }
      expect own.sum(slip => slip.pay.standby.units) == 25 * stood_by
      expect own.sum(slip => slip.pay.total.units) * 60 >= 1800 * (typed + stood_by)
    }

    expect backup.parse(backup.write([day], Ledger {}))?.apple_picking_days == [day]
  }
}
