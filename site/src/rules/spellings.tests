// Which spellings are one picker. Every claim about a picker takes that from `name_key`, so these
// tests have their own list of letters, and look at the pay that comes of it.
import unicode
import uuid
import ./backup
import ./example_days { day_of, respelled_week, september, with_standby }
import ./ledger { Ledger, Payment, Payout }
import ./season
import ./tally
import ./weekly

// Each row has the ways to write one letter, and no two rows are the same letter.
const letters: List<List<Text>> = [
  ["\u{27}", "\u{60}", "\u{b4}", "\u{2bb}", "\u{2bc}", "\u{2018}", "\u{2019}"],
  ["i", "I", "ı", "İ", "I\u{307}", "i\u{307}"],
  ["í", "Í", "i\u{301}", "I\u{301}", "ı\u{301}", "İ\u{301}"],
  ["ị", "Ị", "ı\u{323}", "İ\u{323}"],
  ["u", "U"],
  ["ù", "Ù", "u\u{300}"],
  ["ư", "Ư"],
  ["z", "Z"],
  ["ż", "Ż", "z\u{307}"],
  ["\""],
]

type Letter = Int where 0 <= it <= 9
type Way = Int where 0 <= it <= 6

// One letter of a name, and how it's written in the first spelling and in the second.
data Written { letter: Letter, first: Way, second: Way }
type Name = List<Written> where 1 <= it.size <= 4

fn write(letter: Letter, way: Way) -> Text { letters[letter][way % letters[letter].size] }

fn spellings(name: Name) -> (Text, Text) {
  (
    name.map(it => write(it.letter, it.first)).join(""),
    name.map(it => write(it.letter, it.second)).join(""),
  )
}

test "two ways to write a name are one picker just if they have the same letter" {
  for i, ways in letters {
    for j, other_ways in letters {
      for first in ways {
        for second in other_ways {
          expect tally.is_same_name("T{first}a", "T{second}a") == (i == j)
            and not tally.is_same_name("T{first}a", "Ta")
        }
      }
    }
  }
}

test "in every alphabet, a letter's case makes no difference to a name" {
  for code in u32(0)..0x20000 {
    name = "T{Char.of(code) else continue}a"
    for other in [unicode.upper(name), unicode.lower(name)] {
      expect tally.name_key(other) == tally.name_key(name)
    }
  }
}

test "however a name is spelled, it has one week's overtime and one day's standby" (name: Name) {
  (first, second) = spellings(name)
  days = respelled_week(first, second)
  expect weekly.accounts(september(21), days, Ledger {}).map(it => it.figures.due) == [1237.50]
  expect season.by_picker(days).map(row => row.days) == [6]

  var day = with_standby(day_of(24, [(first, 3, 240), (second, 3, 240)]), 60, 15)
  expect day.slips().sum(slip => slip.pay.standby) == 15
  day.tally.remove_crew(1)
  day.tally.add_pickers([second])
  expect day.tally.pickers() == [first]
}

// Earlier versions knew only case and the one curly apostrophe.
fn were_two_pickers(first: Str, second: Str) -> Bool {
  unicode.name_key(first.replace("’", "'")) != unicode.name_key(second.replace("’", "'"))
}

test "what was saved and paid while two spellings were two pickers restores, and all counts" (
  name: Name,
) {
  (first, second) = spellings(name)
  if not were_two_pickers(first, second) { return }
  (id, week) = (uuid.nil, september(21))
  days = [day_of(21, [(first, 3, 240), (second, 3, 240)])]
  payouts: List<Payout> = [
    Payout { picker: first, amount: 90 },
    Payout { picker: second, amount: 80 },
  ]
  var ledger = Ledger {}
  ledger.payments[id] = Payment { id, week, paid_on: week, payouts, is_cancelled: false }
  restored = backup.parse(backup.write(days, ledger))
  expect restored?.apple_picking_days == days and restored?.payments == ledger.payments.values()
  expect weekly.accounts(week, days, ledger).map(it => (it.figures.paid, it.figures.due))
    == [(170, 17.50)]
}

test "tickets aren't matched as pickers are" {
  var day = day_of(24, [])
  block = day.tally.blocks[0].id
  expect ["A'1", "A‘1", "I1", "ı1"].all(ticket => day.add_receipt(ticket, block, 1))
}
