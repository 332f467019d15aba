// The tally laid out as a grid. Each block has two columns, for bins and for hours.
import extra/data_table/cells { Cell, Move }
import ./amounts
import ./payroll
import ./tally { BlockId, Crew, CrewId, Tally, only_bins_differ, only_hours_differ }

// A team has one line for its bins, and then a line for each member's hours.
pub type Role = solo | team | member
pub type Field = bins | hours

// `texts` has what's in each column. `is_repeat` says that the picker is on an earlier line too.
pub data Line {
  key id: Text,
  crew: CrewId,
  role: Role,
  name: Text,
  texts: List<Text>,
  is_repeat: Bool = false,
}

pub type Problem =
  | not_bins(typed: Text)
  | not_hours(typed: Text)
  | worked_out(typed: Text)
  | too_big

pub table takes(role: Role, field: Field) -> Bool {
  :team   | :hours => false
  :member | :bins  => false
  _       | _      => true
}

pub fn field_at(column: Size) -> Field {
  if column % 2 == 0 { :bins } else { :hours }
}

pub fn lay_out(tally: Tally) -> List<Line> {
  var lines = List<Line>(), seen = Set<Text>()
  for crew in tally.crews {
    if crew.is_team() { lines.push(team_line(tally, crew)) }
    for position, member in crew.members {
      lines.push(Line {
        ..member_line(tally, crew, position),
        is_repeat: not seen.add(member.name),
      })
    }
  }

  lines
}

pub fn team_title(crew: Crew) -> Text {
  if crew.members.size == 2 { "Pair" } else { "Team of {crew.members.size}" }
}

fn team_line(tally: Tally, crew: Crew) -> Line {
  texts = tally.blocks.flat_map(block => {
    [bins_text(crew.bins_in(block.id)), time_text(crew.minutes_in(block.id))]
  })

  Line { id: "{crew.id}", crew: crew.id, role: :team, name: crew.names().join(" & "), texts }
}

fn member_line(tally: Tally, crew: Crew, position: Size) -> Line {
  name = crew.members[position].name
  texts = tally.blocks.flat_map(block => {
    share = payroll.crew_shares(crew, block.id, tally.bin_rate(block))[position]
    [if share.bins == 0 { "" } else { amounts.share_text(share.bins) }, time_text(share.minutes)]
  })

  role: Role = if crew.is_team() { :member } else { :solo }
  Line { id: "{crew.id} {name}", crew: crew.id, role, name, texts }
}

fn bins_text(bins: Int) -> Text {
  if bins == 0 { "" } else { "{bins}" }
}

fn time_text(minutes: Int) -> Text {
  if minutes == 0 { "" } else { amounts.hours_text(minutes) }
}

// Puts what was typed in a cell into the tally.
pub fn enter(edit tally: Tally, line: Line, block: BlockId, field: Field, typed: Str) {
  claim if fails or not takes(line.role, field) { identical(tally, old tally) }
  claim match field {
    :bins => only_bins_differ(tally, old tally, line.crew, block)
    :hours => only_hours_differ(tally, old tally, line.crew, line.name, block)
  }

  // Nothing that reads as bins or hours is turned down, unless the page works out that cell.
  claim succeeds == match field {
    :bins => if line.role == :member {
      typed.is_blank()
    } else {
      amounts.read_bins(typed) is not none
    }
    :hours => if line.role == :team {
      typed.is_blank()
    } else {
      amounts.read_hours(typed) is not none
    }
  }

  // What's read from the text is what the cell then holds.
  claim if succeeds
      and takes(line.role, field)
      and tally.blocks.any(it => it.id == block)
      and tally.crew(line.crew) is some(crew) {
    match field {
      :bins => amounts.read_bins(typed) == (crew.bins.get(block) else 0)
      :hours => if crew.members.first_where(it => it.name == line.name) is some(member) {
        amounts.read_hours(typed) == (member.minutes.get(block) else 0)
      }
    }
  }

  if not takes(line.role, field) {
    if typed.is_blank() { return }
    fail Problem.worked_out(typed)
  }

  match field {
    :bins => {
      bins = amounts.read_bins(typed) else fail Problem.not_bins(typed)
      tally.set_bins(line.crew, block, bins)
    }
    :hours => {
      minutes = amounts.read_hours(typed) else fail Problem.not_hours(typed)
      tally.set_minutes(line.crew, line.name, block, minutes)
    }
  }
}

// Lays cells from a spreadsheet over the grid, from `corner` down and to the right.
pub fn paste(edit tally: Tally, corner: Cell, values: [List<Text>]) {
  lines = lay_out(tally)
  for down, texts in values {
    line = lines.get(corner.line + down) else fail Problem.too_big
    for across, text in texts {
      column = corner.column + across
      block = tally.blocks.get(column / 2)?.id else fail Problem.too_big
      enter(edit tally, line, block, field_at(column), text)
    }
  }
}

// Returns the nearest cell in that direction that can be typed in.
pub fn next_cell(lines: [Line], from: Cell, move: Move) -> Cell? {
  columns = (try lines.get(from.line)).texts.size
  if from.column >= columns { return none }
  last = Cell { line: lines.size - 1, column: columns - 1 }
  var at = from
  loop {
    next = at.after(move, last, 1)
    if next == at { return none }
    if takes(lines[next.line].role, field_at(next.column)) { return next }
    at = next
  }
}

// Returns the next cell that can be typed in, going on to the next line at the end of this one.
pub fn following_cell(lines: [Line], from: Cell) -> Cell? {
  if next_cell(lines, from, :forward) is some(next) { return next }
  below = try lines.get(from.line + 1)
  Cell { line: from.line + 1, column: if takes(below.role, :bins) { 0 } else { 1 } }
}
