import test_tabs { css, open_tab, role, wait }
import ../helpers { fill, open_own_day }

with test_tabs

test "no form changes a day that another tab has changed, until it has said so" {
  (openers, field, text): (List<Text>, Text, Text) = each(
    (["Change Gala"], "Rate for a bin", "35"),
    (["Kai", "Rename"], "Name", "Kai Lee"),
    (["Kai", "Share with a partner"], "Names", "Yan,"),
    (["Add pickers"], "Names", "Yan,"),
    (["More", "Change this day's date"], "Date", "2026-09-23"),
  )

  first = open_own_day()
  second = open_tab("/")
  for opener in openers { first.click(opener) }
  first.type(field, text)
  fill(second, "Noor, bins in Gala", "5")
  wait(1s)
  theirs = second.stored_file("days/2026-09-24")?.text()
  first.click(css("dialog .primary"))
  wait(1s)
  expect first.stored_file("days/2026-09-24")?.text() == theirs
  expect first.has_text(role(:dialog), "Another tab has changed this day")

  first.click(css("dialog .primary"))
  wait(1s)
  expect first.count(css("dialog")) == 0 and first.value("Noor, bins in Gala") == "5"
  expect first.stored_file("days/2026-09-24")?.text() != theirs
}
