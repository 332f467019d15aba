import test_tabs { css }
import ../helpers { change_date, go_to, open_day }
import ../payday_steps { open_payday, week_rows, weeks }
import ../rules/example_days { day_of, respelled_week, usual_day, usual_days }

with test_tabs

test "the usual week has ten hours of overtime each, which Season leaves out" {
  tab = open_payday(usual_days())
  expect tab.texts(css(".week-table thead th")).join(", ")
    == "Picker, Paid hours, Days' pay, Overtime hours, Overtime pay, Earned, Paid, Due, Overpaid"
  expect week_rows(tab) == [
    "Kai 50:00 $1,125.00 10:00 $112.50 $1,237.50 $0.00 $1,237.50 –",
    "Noor 50:00 $900.00 10:00 $90.00 $990.00 $0.00 $990.00 –",
    "Total 100:00 $2,025.00 20:00 $202.50 $2,227.50 $0.00 $2,227.50 –",
  ]
  expect weeks(tab) == ["Sep 21, 2026 $2,227.50 due"]

  go_to(tab, "Season")
  expect tab.texts(css(".period .lead b")) == ["$2,025.00"]
  expect tab.is_visible("These totals leave out overtime, which is on the Payday tab.")
}

test "a Sunday is overtime in its week, and isn't once it's moved to Monday" {
  tab = open_payday(usual_days() + [day_of(27, [("Kai", 7, 450)])])
  expect week_rows(tab)[0] == "Kai 57:50 $1,344.34 17:50 $207.27 $1,551.61 $0.00 $1,551.61 –"
  change_date(tab, "2026-09-28")
  expect weeks(tab) == ["Sep 28, 2026 $219.34 due", "Sep 21, 2026 $2,227.50 due"]
  expect week_rows(tab)[0] == "Kai 7:50 $219.34 0:00 $0.00 $219.34 $0.00 $219.34 –"
}

test "the tab opens on the open day's week, and any other can be chosen" {
  tab = open_payday([usual_day(9), usual_day(22), usual_day(23), day_of(30, [])])
  expect weeks(tab)
    == ["Sep 28, 2026 Nothing due", "Sep 21, 2026 $675.00 due", "Sep 7, 2026 $337.50 due"]
  open_day(tab, "September 23")
  expect tab.is_visible("Week of September 21, 2026")
  tab.click("Sep 7, 2026")
  expect tab.is_visible("Week of September 7, 2026")
  expect week_rows(tab).last() == "Total 16:40 $337.50 0:00 $0.00 $337.50 $0.00 $337.50 –"
}

test "a picker whose name is spelled in two ways has one week's overtime" {
  (first, second) = each(
    ("'Ana Fifita", "‘Ana Fifita"),
    ("Tu'i", "Tuʻi"),
    ("Ayşe Yılmaz", "AYŞE YILMAZ"),
    ("İpek Demir", "İPEK DEMİR"),
  )
  tab = open_payday(respelled_week(first, second))
  expect week_rows(tab) == [
    "{second} 50:00 $1,125.00 10:00 $112.50 $1,237.50 $0.00 $1,237.50 –",
    "Total 50:00 $1,125.00 10:00 $112.50 $1,237.50 $0.00 $1,237.50 –",
  ]

  go_to(tab, "Season")
  expect tab.texts(css(".by-picker tr:has(b)")) == ["{second} 6 36 48:00 – $1,125.00"]
}

test "a name with and without its accent is two pickers" {
  tab = open_payday(respelled_week("Tomás Vega", "Tomas Vega"))
  expect week_rows(tab)[..2] == [
    "Tomas Vega 25:00 $562.50 0:00 $0.00 $562.50 $0.00 $562.50 –",
    "Tomás Vega 25:00 $562.50 0:00 $0.00 $562.50 $0.00 $562.50 –",
  ]
}
