import ./example_days { sample_day }

type Row = Int where 0 <= it <= 11
type Column = Int where 0 <= it <= 5
type Count = Int where 0 <= it <= 9
type Counts = List<Count> where it.size <= 3
type Rectangle = List<Counts> where it.size <= 3

// It has twelve lines and six columns, and Sione is on two of the lines.
fn sample_tally() -> Tally { sample_day(24).tally }

// What's in the cells that can be typed in, by line and column.
fn typed_cells(tally: Tally) -> Map<(Int, Int), Text> {
  var found = Map<(Int, Int), Text>()
  for row, line in lay_out(tally) {
    for column, text in line.texts {
      if takes(line.role, field_at(column)) { found[(row, column)] = text }
    }
  }

  found
}

fn shown(count: Count, column: Int) -> Text {
  if count == 0 { "" } else if column % 2 == 0 { "{count}" } else { "{count}:00" }
}

test "typing in any cell changes that cell and no other" {
  (row, column, count) = (each(0..12), each(0..6), each(0, 9))
  var tally = sample_tally(), expected = typed_cells(tally)
  if not expected.has((row, column)) { return }
  expected[(row, column)] = shown(count, column)
  enter(edit tally, lay_out(tally)[row], tally.blocks[column / 2].id, field_at(column), "{count}")
  expect typed_cells(tally) == expected
}

test "a paste changes the cells that it covers and no others" (
  row: Row,
  column: Column,
  counts: Rectangle,
) {
  var tally = sample_tally(), expected = typed_cells(tally), fits = row + counts.size <= 12
  for down, line in counts {
    for across, count in line {
      at = (row + down, column + across)
      if expected.has(at) {
        expected[at] = shown(count, at.1)
      } else if count > 0 or at.1 >= 6 {
        fits = false
      }
    }
  }

  values = counts.map(line => line.map(count => shown(count, 0)))
  paste(edit tally, Cell { line: row, column }, values) catch _ {
    expect not fits
    return
  }

  expect fits and typed_cells(tally) == expected
}
