import ./amounts { BinShare, Bins, Minutes }
import ./example_days { day_of, with_standby }
import ./pay { StandbyMinutes }
import ./season

type Name = kai | big_kai | noor | formula | quoted
data Work { who: Name, bins: Bins, minutes: Minutes }

table spelling(name: Name) -> Str {
  :kai     => "Kai"
  :big_kai => "KAI"
  :noor    => "Noor"
  :formula => "=1+1"
  :quoted  => "Ruiz, \"Ana\""
}

type Lines = List<Work> where it.size <= 5
type Days = List<Lines> where it.size <= 4

fn amount_in(file: csv.Reader, column: Str) -> Money {
  Money.read(file.get(column) else "") else panic("{column} is an amount")
}

test "the CSV, as a program reads it, agrees with both of the season's tables" (
  drawn: Days,
  standby: StandbyMinutes,
) {
  // Every other day has standby.
  days = List.filled_by(drawn.size, i => {
    day = day_of(i + 1, drawn[i].map(it => (copy spelling(it.who), it.bins, it.minutes)))
    with_standby(day, if i % 2 == 0 { standby } else { 0 }, 15)
  })

  var file = csv.named_reader(for_days(days), ',')
  var by_name = Map<Text, (BinShare, Money)>(), by_date = Map<Text, Money>()
  while file.next() {
    bins = BinShare.read(file.get("Bins") else "") else panic("the bins are a number")
    (piece, pay) = (amount_in(file, "Piece pay"), amount_in(file, "Pay"))
    expect piece.units == bins.units * 30
    expect pay
      == piece
        + amount_in(file, "Break pay")
        + amount_in(file, "Top-up")
        + amount_in(file, "Standby pay")
    edit sums =
      by_name.get_or_insert(csv.unescape_formula(file.get("Picker") else "").lower_ascii(), (0, 0))
    sums = (sums.0 + bins, sums.1 + pay)
    by_date.get_or_insert(file.get("Date") else "", 0) += pay
  }

  expect by_name == Map.of(
    season.by_picker(days),
    row => (row.picker.lower_ascii(), (row.totals.bins, row.totals.total)),
  )
  expect by_date == Map.of(
    season.by_day(days).daily.filter(((_, totals)) => totals.total > 0),
    ((date, totals)) => ("{date}", totals.total),
  )
}

test "the CSV has its headings, and a name can't break a row or run as a formula" {
  day = day_of(1, [("Ruiz, \"Ana\"", 1, 180), ("=1+1", 2, 60)])
  expect for_days([day]).lines() == [
    "Date,Picker,Bins,Minutes picking,Minutes of paid breaks,Hourly floor,Piece pay,Break pay,Top-up,Pay,Standby minutes,Standby pay",
    `2026-09-01,"Ruiz, ""Ana""",1,180,10,18.00,30.00,3.00,24.00,57.00,0,0.00`,
    `"2026-09-01","'=1+1","2","60","0","18.00","60.00","0.00","0.00","60.00","0","0.00"`,
  ]
}
