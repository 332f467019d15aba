fn lines(tally: Tally) -> List<Text> { tally.crews.map(crew => crew.names().join("+")) }

// Ana has 4 bins in 5 hours, and Bo and Cy have nothing yet.
fn started() -> Tally {
  var tally = Tally { terms: Terms { floor: 18 } }
  tally.add_block("Gala", 28, false)
  tally.add_pickers(["Ana", "Bo", "Cy"])
  tally.set_bins(1, 1, 4)
  tally.set_minutes(1, "Ana", 1, 300)
  tally
}

test "a new team takes the place of blank lines, but not of one that's in use" {
  var tally = started()
  tally.add_team(["ana", "Bo", "Di"])
  expect lines(tally) == ["Ana", "Cy", "Ana+Bo+Di"]
  expect tally.pickers() == ["Ana", "Cy", "Bo", "Di"]
}

test "changing a team keeps the hours of those who stay, and a line for those who leave" {
  var tally = started()
  tally.set_members(1, ["Bo", "Ana"])
  expect lines(tally) == ["Bo+Ana", "Cy"]
  expect tally.crews[0].members.map(member => member.minutes_in(1)) == [0, 300]
  tally.set_members(1, ["Ana"])
  expect lines(tally) == ["Ana", "Cy", "Bo"] and tally.bins_in(1) == 4
}

test "a picker is renamed on every line, but can't take someone else's name" {
  var tally = started()
  tally.add_team(["Ana", "Bo"])
  expect not tally.rename_picker("Ana", "cy") and not tally.rename_picker("Ana", " ")
  expect tally.rename_picker("Ana", "ANA")
  expect lines(tally) == ["ANA", "Cy", "ANA+Bo"]
}

test "a new block doesn't inherit a removed one's bins or hours" {
  var tally = started()
  tally.remove_block(1)
  tally.set_bins(1, 1, 9)
  id = tally.add_block("Fuji", 30, true)
  expect tally.bins_in(id) == 0 and tally.minutes_in(id) == 0
}

test "a sparse block pays the bonus on top of its rate" {
  expect started().bin_rate(Block { id: 2, name: "Fuji", rate: 30, is_sparse: true }) == 35
}

test "a cleared tally keeps its people and blocks" {
  cleared = started().cleared()
  expect lines(cleared) == ["Ana", "Bo", "Cy"] and cleared.blocks == started().blocks
  expect cleared.crews.all(crew => crew.is_blank())
}

test "a cleared tally keeps the standby rate, and not the time" {
  var tally = started()
  tally.terms = Terms { floor: 18, standby_minutes: 60, standby_rate: 20 }
  expect tally.cleared().terms == Terms { floor: 18, standby_rate: 20 }
}
