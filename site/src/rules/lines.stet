// The tally laid out as a grid. Each block has two columns, for bins and for hours.
import ./amounts
import ./payroll
import ./tally { Block, Crew, CrewId, Tally }

// A team has one line for its bins, and then a line for each member's hours.
pub type Role = solo | team | member
pub type Field = bins | hours

// `texts` has what's in each column. `is_repeat` says that the picker is on an earlier line too.
pub data Line {
  key id: Text,
  crew: CrewId,
  role: Role,
  name: Text,
  texts: List<Text>,
  is_repeat: Bool = false,
}

pub data Unreadable { typed: Text, field: Field }

pub table takes(role: Role, field: Field) -> Bool {
  :team   | :hours => false
  :member | :bins  => false
  _       | _      => true
}

pub fn field_at(column: Size) -> Field {
  if column % 2 == 0 { :bins } else { :hours }
}

pub fn lay_out(tally: Tally) -> List<Line> {
  var lines = List<Line>(), seen = Set<Text>()
  for crew in tally.crews {
    if crew.is_team() { lines.push(team_line(tally, crew)) }
    for position, member in crew.members {
      lines.push(Line {
        ..member_line(tally, crew, position),
        is_repeat: not seen.add(member.name),
      })
    }
  }

  lines
}

pub fn team_title(crew: Crew) -> Text {
  if crew.members.size == 2 { "Pair" } else { "Team of {crew.members.size}" }
}

fn team_line(tally: Tally, crew: Crew) -> Line {
  texts = tally.blocks.flat_map(block => {
    [bins_text(crew.bins_in(block.id)), time_text(crew.minutes_in(block.id))]
  })

  Line { id: "{crew.id}", crew: crew.id, role: :team, name: crew.names().join(" & "), texts }
}

fn member_line(tally: Tally, crew: Crew, position: Size) -> Line {
  name = crew.members[position].name
  texts = tally.blocks.flat_map(block => {
    share = payroll.crew_shares(crew, block.id, tally.bin_rate(block))[position]
    [if share.bins == 0 { "" } else { amounts.share_text(share.bins) }, time_text(share.minutes)]
  })

  role: Role = if crew.is_team() { :member } else { :solo }
  Line { id: "{crew.id} {name}", crew: crew.id, role, name, texts }
}

fn bins_text(bins: Int) -> Text {
  if bins == 0 { "" } else { "{bins}" }
}

fn time_text(minutes: Int) -> Text {
  if minutes == 0 { "" } else { amounts.hours_text(minutes) }
}

// Puts what was typed in a cell into the tally.
pub fn enter(edit tally: Tally, line: Line, block: Block, field: Field, typed: Str) {
  match field {
    :bins => {
      bins = amounts.read_bins(typed) else fail Unreadable { typed, field }
      tally.set_bins(line.crew, block.id, bins)
    }
    :hours => {
      minutes = amounts.read_hours(typed) else fail Unreadable { typed, field }
      tally.set_minutes(line.crew, line.name, block.id, minutes)
    }
  }
}
