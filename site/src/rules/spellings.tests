// Which spellings are one picker. Every claim about a picker takes that from `name_key`, so these
// tests have their own list of letters, and look at the pay that comes of it.
import uuid
import ./backup
import ./example_days { day_of, respelled_week, sample_day, september, with_standby }
import ./ledger { Ledger, Payment, Payout }
import ./payroll
import ./season
import ./tally { Crew, CrewId, Member, Tally }
import ./weekly

// Each row has the ways to write one letter, and no two rows are the same letter.
const letters: List<List<Text>> = [
  ["\u{27}", "\u{60}", "\u{b4}", "\u{2bb}", "\u{2bc}", "\u{2018}", "\u{2019}"],
  ["i", "I", "ı", "İ", "I\u{307}", "i\u{307}"],
  ["í", "Í", "i\u{301}", "I\u{301}", "ı\u{301}", "İ\u{301}"],
  ["ị", "Ị", "ı\u{323}", "İ\u{323}"],
  ["u", "U"],
  ["ù", "Ù", "u\u{300}"],
  ["ư", "Ư"],
  ["z", "Z"],
  ["ż", "Ż", "z\u{307}"],
  ["\""],
]

type Letter = Int where 0 <= it <= 9
type Way = Int where 0 <= it <= 6

// One letter of a name, and how it's written in the first spelling and in the second.
data Written { letter: Letter, first: Way, second: Way }
type Name = List<Written> where 1 <= it.size <= 4

fn write(letter: Letter, way: Way) -> Text { letters[letter][way % letters[letter].size] }

fn both_ways(name: Name) -> (Text, Text) {
  (
    name.map(it => write(it.letter, it.first)).join(""),
    name.map(it => write(it.letter, it.second)).join(""),
  )
}

test "each key matches all that the one before it does, and more" {
  (first, second, matches) = each(
    ("Kai", "kai", (true, true, true)),
    ("Tu'i", "Tu’i", (false, true, true)),
    ("Mei Lin", "Mei\u{a0}Lin", (false, true, true)),
    ("Tu'i", "Tu‘i", (false, false, true)),
    ("Yılmaz", "YILMAZ", (false, false, true)),
    ("Tomás", "Tomas", (false, false, false)),
  )

  is_same_case = case_key(first) == case_key(second)
  expect (is_same_case, is_same_label(first, second), is_same_name(first, second)) == matches
}

test "a name is added once, however it's typed" {
  var tally = day_of(24, [("Ana", 4, 300), ("Bo", 0, 0), ("Cy", 0, 0)]).tally
  tally.add_pickers([" ana ", "Di  Lee", "DI LEE", " "])
  expect tally.crews.map(crew => crew.names().join("+")) == ["Ana", "Bo", "Cy", "Di Lee"]
}

test "two ways to write a name are one picker just if they have the same letter" {
  for i, ways in letters {
    for j, other_ways in letters {
      for first in ways {
        for second in other_ways {
          expect is_same_name("T{first}a", "T{second}a") == (i == j)
            and not is_same_name("T{first}a", "Ta")
        }
      }
    }
  }
}

test "in every alphabet, a letter's case makes no difference to a name" {
  for code in u32(0)..0x20000 {
    name = "T{Char.of(code) else continue}a"
    for other in [unicode.upper(name), unicode.lower(name)] {
      expect name_key(other) == name_key(name)
    }
  }
}

test "however a name is spelled, it has one week's overtime and one day's standby" (name: Name) {
  (first, second) = both_ways(name)
  days = respelled_week(first, second)
  expect weekly.accounts(september(21), days, Ledger {}).map(it => it.figures.due) == [1237.50]
  expect season.by_picker(days).map(row => row.days) == [6]

  var day = with_standby(day_of(24, [(first, 3, 240), (second, 3, 240)]), 60, 15)
  expect day.slips().sum(slip => slip.pay.standby) == 15
  day.tally.remove_crew(1)
  day.tally.add_pickers([second])
  expect day.tally.pickers() == [first]
}

type Gap = Int where 0 <= it <= 4
type Mark = Int where 0 <= it <= 5
type Position = Int where 0 <= it <= 10

const gaps: List<Text> = [" ", "\u{a0}", "\u{202f}", "\u{3000}", " \u{a0}"]
const unseen: List<Text> = ["", "\u{200b}", "\u{200e}", "\u{202c}", "\u{ad}", "\u{feff}"]

test "names that look the same are one picker, on a day and over the season" (
  gap: Gap,
  mark: Mark,
  at: Position,
  is_curly: Bool,
) {
  plain = "Pat O'Neil"
  twin = "{plain[..at]}{unseen[mark]}{plain[at..]}"
    .replace(" ", gaps[gap])
    .replace("'", if is_curly { "’" } else { "'" })
  var first = sample_day(24)
  var second = sample_day(25)
  expect first.tally.rename_picker("Mei Lin", plain) and second.tally.rename_picker("Mei Lin", twin)
  first.tally.add_team([twin, "Ana Ruiz"])
  expect not first.tally.rename_picker("Devon Clarke", twin)
  expect first.slips().size == 9 and season.by_picker([first, second]).size == 9
}

test "a day that was restored with two spellings of a name still counts once" {
  day = day_of(1, [("Kai", 3, 60), ("KAI", 2, 60)])
  expect season.by_picker([day]).map(row => (row.days, row.totals.total)) == [(1, 150)]
}

type Spelling = Int where 0 <= it <= 3
type Line = List<Spelling> where 1 <= it.size <= 2
type Lines = List<Line> where 1 <= it.size <= 4

const old_names: List<Text> = ["Kai", "kai", "KAI", "Bo"]

// Everyone has an hour on each of their lines. The page wouldn't let these names be typed.
fn with_spellings(chosen: Lines) -> Tally {
  var tally = day_of(24, []).tally
  for i, line in chosen {
    members = Set.of(line).keys().map(at => Member { name: old_names[at] })
    tally.crews.push(Crew { id: CrewId(i), members })
    for at in line { tally.set_minutes(CrewId(i), old_names[at], 1, 60) }
  }

  tally
}

test "spellings can be joined unless they share a line, and all of their hours are kept" (
  chosen: Lines,
) {
  var tally = with_spellings(chosen)
  hours = tally.minutes_in(1)
  share_a_line = chosen.any(line => Set.of(line.filter(at => at < 3)).size > 1)
  for name in ["kai", "KAI"] { tally.rename_picker(name, "Kai") }
  slips = payroll.slips(tally)
  expect (slips.count(slip => slip.picker != "Bo") > 1) == share_a_line
  expect slips.sum(slip => slip.pay.work_minutes) == hours
  expect tally.crews.all(crew => Set.of(crew.names()).size == crew.members.size)
}

// Earlier versions knew only case and the one curly apostrophe.
fn were_two_pickers(first: Str, second: Str) -> Bool {
  unicode.name_key(first.replace("’", "'")) != unicode.name_key(second.replace("’", "'"))
}

test "what was saved and paid while two spellings were two pickers restores, and all counts" (
  name: Name,
) {
  (first, second) = both_ways(name)
  if not were_two_pickers(first, second) { return }
  (id, week) = (uuid.nil, september(21))
  days = [day_of(21, [(first, 3, 240), (second, 3, 240)])]
  payouts: List<Payout> = [
    Payout { picker: first, amount: 90 },
    Payout { picker: second, amount: 80 },
  ]
  var ledger = Ledger {}
  ledger.payments[id] = Payment { id, week, paid_on: week, payouts, is_cancelled: false }
  restored = backup.parse(backup.write(days, ledger))
  expect restored?.apple_picking_days == days and restored?.payments == ledger.payments.values()
  expect weekly.accounts(week, days, ledger).map(it => (it.figures.paid, it.figures.due))
    == [(170, 17.50)]
}

test "tickets aren't matched as pickers are" {
  var day = day_of(24, [])
  block = day.tally.blocks[0].id
  expect ["A'1", "A‘1", "I1", "ı1"].all(ticket => day.add_receipt(ticket, block, 1))
}
