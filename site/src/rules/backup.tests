import uuid
import ./example_days { sample_day, september }
import ./ledger { Payout }
import ./shed { ReceiptId }
import ./tally { Block, BlockId, CrewId }

fn write_days(days: List<Day>) -> Text { write(days, Ledger {}) }

fn read_days(text: Str) -> List<Day>? { parse(text)?.apple_picking_days }

test "a backup reads back as it was" {
  expect read_days(write_days([sample_day(24)])) == [sample_day(24)]
}

test "a file that's damaged or isn't a backup is refused" {
  good = write_days([sample_day(24)])
  expect read_days("\{}") is none and read_days(good.first_bytes(good.size - 1)) is none
  expect read_days(good.replace("18.50", "0")) is none
  expect read_days(write_days([sample_day(24), sample_day(24)])) is none
}

test "a day whose ids don't fit together is refused" {
  var day = sample_day(24)
  match each(0..5) {
    0 => day.tally.blocks.push(copy day.tally.blocks[0])
    1 => day.tally.crews[1].id = day.tally.crews[0].id
    2 => day.tally.crews[0].bins[9] = 1
    3 => day.tally.crews[5].members[1].name = "Luis Ortega"
    else => day.receipts[0].block = 9
  }

  expect read_days(write_days([day])) is none
}

test "a day on which one picker is spelled in two ways is refused" {
  var day = sample_day(24)
  (line, position, name) =
    each((6, 2, "sione tui"), (5, 1, "LUIS ORTEGA"), (0, 0, "Toma\u{301}s Vega"))

  day.tally.crews[line].members[position].name = name
  expect read_days(write_days([day])) is none
}

test "a name that couldn't have been typed is refused" {
  var day = sample_day(24)
  day.tally.crews[5].members[1].name = each("", " ", "Marta  Ortega", "Marta Ortega ")
  expect read_days(write_days([day])) is none
}

test "a picker may be spelled differently on another day" {
  var next = sample_day(25)
  next.tally.rename_picker("Mei Lin", "MEI LIN")
  expect read_days(write_days([sample_day(24), next])) == [sample_day(24), next]
}

test "any name that can be typed is restored" (typed: Text, renamed: Text) {
  var day = sample_day(24)
  day.tally.add_pickers([typed])
  day.tally.rename_picker("Sione Tui", renamed)
  expect read_days(write_days([day])) == [day]
}

test "a picker can be added to a restored day whose line has the largest id" {
  var day = sample_day(24)
  day.tally.crews[0].id = CrewId(Int.max_value())
  var restored = copy (read_days(write_days([day])) else panic("its ids are distinct"))[0]
  restored.tally.add_pickers(["Kai"])
  expect restored.tally.pickers().last() == "Kai"
}

test "whatever ids a restored day has, it takes a new block, line and receipt" (
  block: Int,
  line: Int,
  receipt: Int,
) {
  var day = sample_day(24)
  day.tally.blocks.push(Block { id: BlockId(block), name: "Cosmic", rate: 30 })
  day.tally.crews[0].id = CrewId(line)
  day.receipts[0].id = ReceiptId(receipt)
  if not is_sound(day) { return }
  added = day.tally.add_block("Pink Lady", 30, false)
  day.tally.add_pickers(["Kai"])
  expect day.add_receipt("", added, 1) and is_sound(day)
  expect (day.tally.blocks.size, day.tally.crews.size, day.receipts.size) == (5, 8, 5)
}

fn paid_backup() -> Backup {
  week = september(21)
  payouts: List<Payout> = [Payout { picker: "Kai", amount: 187.50 }]
  Backup {
    apple_picking_days: [],
    payments: [Payment { id: uuid.nil, week, paid_on: september(28), payouts, is_cancelled: true }],
    limits: [
      OwnLimit { week, limit: :hours(48) },
      OwnLimit { week: september(28), limit: :unlimited },
    ],
  }
}

test "payments and limits read back as they were" {
  file = paid_backup()
  ledger = Ledger { payments: Map.of(file.payments, it => (it.id, copy it)), limits: file.limits }
  expect parse(write([], ledger)) == file
}

test "a payment or a limit that the page couldn't have recorded is refused" {
  var file = paid_backup()
  good = json.encode(file)
  expect parse(good.replace("187.50", "-187.50")) is none
    and parse(good.replace("48", "169")) is none
  match each(0..5) {
    0 => file.payments.push(copy file.payments[0])
    1 => file.payments[0].week = september(22)
    2 => file.payments[0].payouts.push(Payout { picker: "KAI", amount: 1 })
    3 => file.limits[1].week = september(21)
    else => file.limits[1].week = september(29)
  }

  expect parse(json.encode(file)) is none
}
