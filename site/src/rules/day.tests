import ./pay { Terms }
import ./shed { Verdict }

// Ana has 6 bins of Gala and 4 of Fuji, and nobody has picked the Cosmic.
fn picked() -> Day {
  var tally = Tally { terms: Terms { floor: 18 } }
  for name in ["Gala", "Fuji", "Cosmic"] { tally.add_block(name, 28, false) }
  tally.add_pickers(["Ana"])
  tally.set_bins(1, 1, 6)
  tally.set_bins(1, 2, 4)
  Day { date: time.Date.of(2026, 9, 24) else panic("that's a date"), tally }
}

fn verdicts(day: Day) -> List<Verdict> {
  shed.compare(day.tally, day.receipts).map(it => it.verdict())
}

test "receipts are added up for each block" {
  var day = picked()
  expect verdicts(day) == [:waiting, :waiting, :unpicked]
  day.add_receipt("A1", 1, 4)
  expect verdicts(day) == [:shed_has_fewer(2), :waiting, :unpicked]
  day.add_receipt("A2", 1, 2)
  day.add_receipt("A3", 3, 1)
  expect verdicts(day) == [:agrees, :waiting, :shed_has_more(1)]
  day.remove_receipt(1)
  expect verdicts(day) == [:shed_has_fewer(4), :waiting, :shed_has_more(1)]
}

test "equal totals don't hide bins that are under the wrong block" {
  var day = picked()
  day.add_receipt("", 1, 4)
  day.add_receipt("", 2, 6)
  all = shed.compare(day.tally, day.receipts)
  expect all.map(it => it.disagrees()) == [true, true, false]
  expect all.map(it => shed.likely_mix_up(it, all)?.name else "") == ["Fuji", "", ""]
}

test "a ticket counts once for a block, but receipts with no number may repeat" {
  var day = picked()
  expect day.add_receipt("a1", 1, 3) and not day.add_receipt(" A1", 1, 3)
  expect day.add_receipt("A1", 2, 3)
  expect day.add_receipt("", 1, 3) and day.add_receipt("", 1, 3)
}

test "a removed block takes its receipts with it, and gets no more" {
  var day = picked()
  day.add_receipt("A1", 3, 3)
  day.remove_block(3)
  expect not day.add_receipt("A2", 3, 3) and day.receipts.is_empty()
}
