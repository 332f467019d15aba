import test_tabs { css, open_tab }
import ../helpers { add_people, fill, go_to, open_own_day, summary }

with test_tabs

test "the pay table has each part of each picker's pay, and leaves out those who were away" {
  tab = open_tab("/")
  add_people(tab, "Add pickers", "Away")
  go_to(tab, "Pay")
  expect tab.texts(css(".pay-table tr:has(.hourly)")) == [
    "Ana Ruiz 8 8:00 $266.00 $11.09 – $277.09 $33.25",
    "Devon Clarke 4 8:00 $124.00 $6.17 $24.00 $154.17 $18.50",
    "Joel Baptiste 3.45 7:00 $126.34 $6.17 $3.16 $135.67 $18.50",
    "Luis Ortega 5.68 8:00 $158.97 $6.63 – $165.60 $19.87",
    "Marta Ortega 5.32 7:30 $149.03 $6.63 – $155.66 $19.87",
    "Mei Lin 5 8:00 $146.00 $6.17 $2.00 $154.17 $18.50",
    "Priya Nair 3.89 8:00 $145.00 $6.17 $3.00 $154.17 $18.50",
    "Sione Tui 4.66 7:30 $177.66 $7.90 – $185.56 $23.68",
    "Tomás Vega 8 8:00 $230.00 $9.59 – $239.59 $28.75",
  ]
  expect not tab.has_text(css(".pay-table"), "Away")
  expect tab.texts(css(".sum b")) == ["$1,523.00", "$66.52", "$32.16", "$1,621.68"]
}

test "a topped-up picker's bar ends on the floor's line" {
  tab = open_tab("/")
  go_to(tab, "Pay")

  // Devon is second. His $18.50 is 55.6% of Ana's $33.25, and his top-up is 15.6% of his pay.
  track = tab.bounding_boxes(css(".track"))[1]
  top_up = tab.bounding_boxes(css("tr:has(b.warning) .top-up"))[0]
  floor = tab.bounding_boxes(css(".track .floor"))[1]
  expect (floor.x - track.x - 0.556 * track.width).abs() < 1.0
  expect (top_up.x + top_up.width - floor.x).abs() < 1.0
  expect (top_up.width - 0.156 * 0.556 * track.width).abs() < 1.0
}

test "the pay table has standby while there's any, and the top-up stays as it was" {
  tab = open_own_day()
  tab.paste("Noor, bins in Gala", "4\t8")
  go_to(tab, "Pay")
  fill(tab, "Standby rate", "20")
  fill(tab, "Standby", "1")
  expect tab.texts(css(".pay-table tr:has(.hourly)")) == [
    "Kai 6 8:00 $180.00 $7.50 $20.00 – $207.50 $22.23",
    "Noor 4 8:00 $120.00 $6.00 $20.00 $24.00 $170.00 $18.21",
  ]
  expect tab.texts(css(".sum b")) == ["$300.00", "$13.50", "$40.00", "$24.00", "$377.50"]
  expect summary(tab)[1] == "To pay $377.50 $24.00 tops up 1 picker"

  // The column may go while the table is sorted by it.
  tab.click(css(".pay-table th button", showing: "Standby pay"))
  fill(tab, "Standby", "")
  expect tab.count(css(".hourly")) == 2 and not tab.has_text(css(".panel"), "Standby")
}

test "the Pay tab downloads its own day" {
  tab = open_tab("/")
  go_to(tab, "Pay")
  tab.click("Download CSV")
  rows = tab.downloads()[0].text().lines()
  expect rows.size == 10
    and rows[2].ends_with(",Tomás Vega,8,480,20,18.50,230.00,9.59,0.00,239.59,0,0.00")
}

test "the CSV ends with the standby's minutes and pay, which Undo takes back" {
  tab = open_own_day()
  fill(tab, "Standby", "1:30")
  go_to(tab, "Pay")
  tab.click("Download CSV")
  tab.click("Undo")
  tab.click("Download CSV")
  expect tab.downloads().map(file => file.text().lines()[1..].join("\n")) == [
    "2026-09-24,Kai,6,480,20,18.00,180.00,7.50,0.00,210.00,90,22.50",
    "2026-09-24,Kai,6,480,20,18.00,180.00,7.50,0.00,187.50,0,0.00",
  ]
}
