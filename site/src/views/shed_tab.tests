import test_tabs { BrowserTab, css, open_tab }
import ../helpers { go_to, sample_totals, summary, totals }

with test_tabs

fn open_shed() -> BrowserTab {
  tab = open_tab("/")
  go_to(tab, "Shed")
  tab
}

fn add_receipt(tab: BrowserTab, block: Str, ticket: Str, bins: Str) {
  tab.type("Ticket for {block}", ticket)
  tab.type("Bins received from {block}", bins)
  tab.press("enter")
}

fn verdicts(tab: BrowserTab) -> List<Text> { tab.texts(css(".shed-block .badge")) }

test "each block's receipts are compared with its tally" {
  tab = open_shed()
  expect tab.texts(css(".lead b")) == ["The tally has 48 bins, and the shed has 47."]
  expect tab.texts(css(".counts"))
    == ["25 tallied 25 received", "10 tallied 9 received", "13 tallied 13 received"]
  expect verdicts(tab) == ["Shed agrees", "Shed is 1 short", "Shed agrees"]
  expect tab.texts(css("[aria-label='Gala North'] li"))
    == ["Ticket 4471 16 bins", "Ticket 4476 9 bins"]
  expect tab.count(css(".bins i")) == 48 and tab.count(css("[aria-label=Honeycrisp] .lost")) == 1
}

test "the missing receipt settles it, and leaves the form ready for the next" {
  tab = open_shed()
  add_receipt(tab, "Honeycrisp", "4480", "1")
  expect verdicts(tab) == ["Shed agrees", "Shed agrees", "Shed agrees"]
    and tab.count(css(".lost")) == 0
  expect tab.is_focused("Ticket for Honeycrisp")
    and tab.value("Bins received from Honeycrisp") == ""
}

test "a load under the wrong block is reported, though the totals match" {
  tab = open_shed()
  add_receipt(tab, "Old Fuji", "", "1")
  expect verdicts(tab) == ["Shed agrees", "Shed is 1 short", "Shed is 1 over"]
  expect tab.texts(css(".advice"))[0].starts_with("The shed is over by as many in Old Fuji")
  expect tab.count(css(".untallied")) == 1
  expect summary(tab)[2] == "Packing shed Disagrees On Honeycrisp and Old Fuji"
}

test "receipts that fall short don't change anyone's pay" {
  tab = open_shed()
  tab.click("Remove from Honeycrisp: Ticket 4472")
  expect summary(tab)[2] == "Packing shed Waiting No receipt for Honeycrisp"
  tab.click("Remove from Gala North: Ticket 4471")
  expect verdicts(tab) == ["Shed is 16 short", "No receipts yet", "Shed agrees"]
  go_to(tab, "Tally")
  expect totals(tab) == sample_totals
}

test "a ticket that's typed twice, or has no bins, is refused" {
  tab = open_shed()
  add_receipt(tab, "Gala North", "4471", "16")
  expect tab.is_visible("Ticket 4471 is already in for this block.")
  for bins in ["", "0", "1.5"] {
    add_receipt(tab, "Gala North", "4490", bins)
    expect tab.is_visible("Type how many bins are on the receipt, from 1 to 999.")
  }

  expect tab.count(css(".receipts li")) == 4
}
