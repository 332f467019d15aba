import test_tabs { BrowserTab, css }
import ../helpers { fill, go_to, open_day }
import ../payday_steps { cancel_payment, correct_tuesday, open_payday, pay_in_full, week_rows }
import ../rules/example_days { day_of, usual_days }

with test_tabs

// The days, and then the items.
fn slip(tab: BrowserTab, number: Int) -> List<Text> {
  tab.texts(css(".slip:nth-of-type({number}) :is(tbody tr, dl > div)"))
}

test "a slip has the days, the overtime, each payment, and what's due or overpaid" {
  tab = open_payday(usual_days())
  pay_in_full(tab)
  correct_tuesday(tab)
  pay_in_full(tab)
  tab.click("Pay slips")
  expect tab.texts(css(".slip header"))
    == ["Kai Week of September 21, 2026", "Noor Week of September 21, 2026"]
  expect slip(tab, 1) == [
    "Mon, Sep 21 6 8:20 – $187.50",
    "Tue, Sep 22 7 8:20 – $218.75",
    "Wed, Sep 23 6 8:20 – $187.50",
    "Thu, Sep 24 6 8:20 – $187.50",
    "Fri, Sep 25 6 8:20 – $187.50",
    "Sat, Sep 26 6 8:20 – $187.50",
    "Days' pay For 50:00 paid hours, with breaks and top-ups $1,156.25",
    "Overtime 10:00 over the limit of 40 hours, at an extra half of your average pay: $1,156.25 ÷ 3,000 paid minutes × 600 over ÷ 2, rounded up to the cent $115.63",
    "Earned $1,271.88",
    "Paid on March 1, 2027 $1,237.50",
    "Paid on March 1, 2027 $34.38",
    "Due $0.00",
  ]
  expect slip(tab, 2)[..2]
    == ["Mon, Sep 21 4 8:20 $24.00 $150.00", "Tue, Sep 22 4 7:20 $6.00 $132.00"]
  expect slip(tab, 2)[8..] == ["Earned $963.00", "Paid on March 1, 2027 $990.00", "Overpaid $27.00"]
}

test "a slip leaves out a cancelled payment, and says why there's no overtime" {
  tab = open_payday([day_of(21, [("Kai", 3, 60), ("KAI", 2, 60)])])
  (limit, why) =
    each(("40", "No time over the limit of 40 hours"), ("", "None, since this week has no limit"))
  fill(tab, "Overtime limit", limit)
  pay_in_full(tab)
  cancel_payment(tab, "$150.00")
  tab.click("Pay slips")
  expect tab.count(css(".slip")) == 1
  expect slip(tab, 1) == [
    "Mon, Sep 21 5 2:00 – $150.00",
    "Days' pay For 2:00 paid hours, with breaks and top-ups $150.00",
    "Overtime {why} $0.00",
    "Earned $150.00",
    "Due $150.00",
  ]
}

// Inside margins of 2 cm, upright A4 is 640 pixels wide, and upright letter is 900 high.
test "each slip fits upright paper, and nothing else is printed" {
  set_time_limit(120s)
  tab = open_payday(List.filled_by(7, i => day_of(21 + i, [
    ("W".repeat(60), 999, 1440),
    ("Noor", 0, 1440),
  ])))
  pay_in_full(tab)
  tab.click("Pay slips")
  expect tab.is_visible("Print") and tab.is_visible(css(".week-table"))
  tab.resize(640, 900)
  tab.set_printing(true)
  expect not tab.is_visible("Print") and not tab.is_visible(css(".week-table"))
  expect tab.count(css(".slip")) == 2 and not tab.overflows_horizontally(css("html, .slip"))
  expect tab.bounding_boxes(css(".slip"))
    .all(box => box.x + box.width <= 640.0 and box.height <= 900.0)
}

test "standby that's added to a paid week is due with its overtime, and is on the slip" {
  tab = open_payday(List.filled_by(6, i => day_of(21 + i, [("Kai", 6, 480)])))
  pay_in_full(tab)
  open_day(tab, "September 23")
  go_to(tab, "Tally")
  fill(tab, "Standby", "2")
  go_to(tab, "Payday")
  expect week_rows(tab)[0] == "Kai 52:00 $1,155.00 12:00 $133.27 $1,288.27 $1,237.50 $50.77 –"
  tab.click("Pay slips")
  expect slip(tab, 1)[2] == "Wed, Sep 23 6 10:20 – $217.50"
  expect slip(tab, 1)[6]
    == "Days' pay For 52:00 paid hours, with breaks, standby and top-ups $1,155.00"
  expect slip(tab, 1).last() == "Due $50.77"
}
