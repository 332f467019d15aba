import ./amounts { Bins, Minutes }
import ./pay { StandbyMinutes, Terms }
import ./tally { Crew, CrewId, Member, Tally }
import ./sample
import ./usual_week { with_standby }

type Name = kai | big_kai | noor | formula | quoted
data Work { who: Name, bins: Bins, minutes: Minutes }

table spelling(name: Name) -> Str {
  :kai     => "Kai"
  :big_kai => "KAI"
  :noor    => "Noor"
  :formula => "=1+1"
  :quoted  => "Ruiz, \"Ana\""
}

fn september(number: Int) -> Date { Date.of(2026, 9, number) else panic("that's a date") }

// Everyone picks alone, at $30 a bin and with a floor of $18.
fn day_of(number: Int, lines: [Work]) -> Day {
  var tally = Tally { terms: Terms { floor: 18 } }
  block = tally.add_block("Gala", 30, false)
  for i, Work { who, bins, minutes } in lines {
    tally.crews.push(Crew { id: CrewId(i), members: [Member { name: spelling(who) }] })
    tally.set_bins(CrewId(i), block, bins)
    tally.set_minutes(CrewId(i), spelling(who), block, minutes)
  }

  Day { date: september(number), tally }
}

test "a day that was restored with two spellings of a name still counts once" {
  day = day_of(1, [
    Work { who: :kai, bins: 3, minutes: 60 },
    Work { who: :big_kai, bins: 2, minutes: 60 },
  ])
  expect by_picker([day]).map(row => (row.days, row.totals.total)) == [(1, 150)]
}

test "hours with no bins, and bins with no hours, are both days worked" {
  days = [
    day_of(1, [Work { who: :kai, bins: 0, minutes: 60 }]),
    day_of(2, [Work { who: :kai, bins: 0, minutes: 0 }, Work { who: :noor, bins: 0, minutes: 0 }]),
    day_of(3, [Work { who: :big_kai, bins: 1, minutes: 0 }]),
  ]

  expect by_picker(days).map(row => (row.picker, row.days, row.totals.total)) == [("KAI", 2, 48)]
  expect by_day(days).daily.map(((_, totals)) => totals.total) == [18, 0, 30]
}

test "a period is in order of date, however the days were stored" {
  days = [3, 1, 4, 2].map(number => day_of(number, []))
  expect between(days, september(2), none).map(day => day.date.day) == [2, 3, 4]
  expect between(days, none, september(3)).map(day => day.date.day) == [1, 2, 3]
  expect between(days, september(3), september(2)).is_empty()
}

type Lines = List<Work> where it.size <= 5
type Days = List<Lines> where it.size <= 4

fn amount_in(file: csv.Reader, column: Str) -> Money {
  Money.read(file.get(column) else "") else panic("{column} is an amount")
}

test "the CSV, as a program reads it, agrees with both of the season's tables" (
  drawn: Days,
  standby: StandbyMinutes,
) {
  // Every other day has standby.
  days = List.filled_by(
    drawn.size,
    i => with_standby(day_of(i + 1, drawn[i]), if i % 2 == 0 { standby } else { 0 }, 15),
  )
  var file = csv.named_reader(to_csv(days), ',')
  var by_name = Map<Text, (BinShare, Money)>(), by_date = Map<Text, Money>()
  while file.next() {
    bins = BinShare.read(file.get("Bins") else "") else panic("the bins are a number")
    (piece, pay) = (amount_in(file, "Piece pay"), amount_in(file, "Pay"))
    expect piece.units == bins.units * 30
    expect pay
      == piece
        + amount_in(file, "Break pay")
        + amount_in(file, "Top-up")
        + amount_in(file, "Standby pay")
    edit sums =
      by_name.get_or_insert(csv.unescape_formula(file.get("Picker") else "").lower_ascii(), (0, 0))
    sums = (sums.0 + bins, sums.1 + pay)
    by_date.get_or_insert(file.get("Date") else "", 0) += pay
  }

  expect by_name == Map.of(
    by_picker(days),
    row => (row.picker.lower_ascii(), (row.totals.bins, row.totals.total)),
  )
  expect by_date == Map.of(
    by_day(days).daily.filter(((_, totals)) => totals.total > 0),
    ((date, totals)) => ("{date}", totals.total),
  )
}

test "the CSV has its headings, and a name can't break a row or run as a formula" {
  day = day_of(1, [
    Work { who: :quoted, bins: 1, minutes: 180 },
    Work { who: :formula, bins: 2, minutes: 60 },
  ])
  expect to_csv([day]).lines() == [
    "Date,Picker,Bins,Minutes picking,Minutes of paid breaks,Hourly floor,Piece pay,Break pay,Top-up,Pay,Standby minutes,Standby pay",
    `2026-09-01,"Ruiz, ""Ana""",1,180,10,18.00,30.00,3.00,24.00,57.00,0,0.00`,
    `"2026-09-01","'=1+1","2","60","0","18.00","60.00","0.00","0.00","60.00","0","0.00"`,
  ]
}

type Gap = Int where 0 <= it <= 4
type Mark = Int where 0 <= it <= 5
type Position = Int where 0 <= it <= 10

const gaps: List<Text> = [" ", "\u{a0}", "\u{202f}", "\u{3000}", " \u{a0}"]
const unseen: List<Text> = ["", "\u{200b}", "\u{200e}", "\u{202c}", "\u{ad}", "\u{feff}"]

test "names that look the same are one picker, on a day and over the season" (
  gap: Gap,
  mark: Mark,
  at: Position,
  is_curly: Bool,
) {
  plain = "Pat O'Neil"
  twin = "{plain[..at]}{unseen[mark]}{plain[at..]}"
    .replace(" ", gaps[gap])
    .replace("'", if is_curly { "’" } else { "'" })
  var first = sample.day(time.Date.of(2026, 9, 24) else panic("that's a date"))
  var second = sample.day(time.Date.of(2026, 9, 25) else panic("that's a date"))
  expect first.tally.rename_picker("Mei Lin", plain) and second.tally.rename_picker("Mei Lin", twin)
  first.tally.add_team([twin, "Ana Ruiz"])
  expect not first.tally.rename_picker("Devon Clarke", twin)
  expect first.slips().size == 9 and by_picker([first, second]).size == 9
}
