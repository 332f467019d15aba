import test_tabs { open_tab, wait }
import ../helpers { open_own_day }

with test_tabs

test "hours that are still in their cell are saved when the phone is put away" {
  tab = open_own_day()
  tab.type("Noor, hours in Gala", "8")
  tab.hide()
  wait(1s)
  tab.close()
  expect open_tab("/").value("Noor, hours in Gala") == "8:00"
}

test "the browser asks before a reload drops a floor that's still in its field" {
  tab = open_own_day()
  wait(1s)
  tab.type("Hourly floor", "25")
  tab.reload()
  expect tab.browser_messages() == ["Leave site?"]
}

// Each kind of field that the day is typed into, the button that leads to it, and a new value.
table Typing | opener: Str    | field: Str                | text: Str | has_button: Bool {
  bins       | "Bins picked"  | "Noor, bins in Gala"      | "3"       | false
  hours      | "Bins picked"  | "Kai, hours in Gala"      | "7:30"    | false
  floor      | "Bins picked"  | "Hourly floor"            | "25.00"   | false
  break_time | "Bins picked"  | "Paid break"              | "15"      | false
  interval   | "Bins picked"  | "For every"               | "3"       | false
  bonus      | "Bins picked"  | "Sparse bonus"            | "7.50"    | false
  standby    | "Bins picked"  | "Standby"                 | "1:30"    | false
  by_hour    | "Bins picked"  | "Standby rate"            | "20.00"   | false
  limit      | "Payday"       | "Overtime limit"          | "48"      | false
  receipt    | "Packing shed" | "Bins received from Gala" | "6"       | true
  names      | "Add pickers"  | "Names"                   | "Yan,"    | true
  rate       | "Change Gala"  | "Rate for a bin"          | "35"      | true
}

test "the browser asks before the page is left just while there's typing that isn't saved" {
  (typing, is_entered) = (Typing.all[each(0..Typing.all.size)], each(false, true))
  tab = open_own_day()
  tab.click(typing.opener)
  tab.type(typing.field, typing.text)
  if is_entered { tab.press("enter") }
  wait(1s)
  tab.reload()
  expect tab.browser_messages().size == if is_entered { 0 } else { 1 }
}

test "a field with no button is saved when the page is hidden, and keeps the focus" {
  fields = Typing.all.filter(it => not it.has_button)
  typing = fields[each(0..fields.size)]
  tab = open_own_day()
  tab.click(typing.opener)
  tab.type(typing.field, typing.text)
  tab.hide()
  wait(1s)
  other = open_tab("/")
  other.click(typing.opener)
  expect other.value(typing.field) == typing.text
  tab.show()
  expect tab.is_focused(typing.field)
}
