import ./example_days { sample_day, september }
import ./tally { BlockId, CrewId }

fn ticks(backed_up: [Day], here: [Day]) -> List<(Int, Bool, List<Int>)> {
  day_offers(backed_up, here)
    .map(it => (it.day.date.day, it.is_ticked, it.same_as.map(on => on.day)))
}

test "the days that aren't here are offered by date, and each names the days that are like it" {
  (backed_up, here) = ([26, 23, 24], [23, 21])
  expect ticks(backed_up.map(number => sample_day(number)), here.map(number => sample_day(number)))
    == [(24, false, [21, 23]), (26, false, [21, 23])]
}

test "a moved day is recognized while everyone has the same bins and hours for the day" {
  var moved = sample_day(23)
  match each(0..7) {
    0 => moved.tally.terms.floor = 25
    1 => moved.tally.blocks[0].rate = 99
    2 => moved.receipts.clear()
    3 => moved.tally.add_pickers(["Away"])
    4 => _ = moved.tally.rename_picker("Mei Lin", "MEI LIN")
    5 => moved.tally.crews.reverse()
    else => for (block, bins) in [(1, 3), (2, 5)] { moved.tally.set_bins(1, BlockId(block), bins) }
  }

  expect ticks([sample_day(24)], [moved]) == [(24, false, [23])]
}

test "a day starts ticked if anyone's bins or hours differ, even when the totals don't" {
  var other = sample_day(23)
  match each(0..5) {
    0 => other.tally.set_bins(1, 1, 6)
    1 => other.tally.set_minutes(1, "Ana Ruiz", 1, 241)
    2 => for (line, bins) in [(1, 6), (2, 5)] { other.tally.set_bins(CrewId(line), 1, bins) }
    3 => _ = other.tally.rename_picker("Mei Lin", "Kai")
    else => other.tally.remove_crew(4)
  }

  expect ticks([sample_day(24)], [other]) == [(24, true, [])]
  expect ticks([other], [sample_day(24)]) == [(23, true, [])]
}

test "a day is like another if it has just bins or just hours, but not if it has neither" {
  var tally = sample_day(24).tally.cleared()
  (bins, minutes) = (each(0, 6), each(0, 480))
  tally.set_bins(1, 1, bins)
  tally.set_minutes(1, "Ana Ruiz", 1, minutes)
  offered = day_offers([Day { date: september(24), tally }], [Day { date: september(23), tally }])
  expect offered[0].is_ticked == (bins == 0 and minutes == 0)
}
