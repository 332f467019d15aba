import test_tabs { BrowserTab, css, open_tab, wait }
import ../helpers { fill, open_own_day, respell, sample_totals, start_day, totals }

with test_tabs

fn open_backups(tab: BrowserTab) {
  tab.click("More")
  tab.click("Back up or restore")
}

fn choose_backup(tab: BrowserTab, contents: [u8]) {
  open_backups(tab)
  tab.add_file("backup.json", "application/json", contents)
  tab.type(css("input[type=file]"), "backup.json")
  wait(1s)
}

test "a backup takes the days to another device, and never replaces a day" {
  office = open_own_day()
  start_day(office, "2026-09-25")
  fill(office, "Noor, bins in Gala", "3")
  open_backups(office)
  office.click("Download a backup")
  contents = copy office.downloads()[0].body

  phone = open_tab("/", browser: "phone")
  choose_backup(phone, contents)
  expect phone.is_visible("Restored 2 days.") and phone.value("Noor, bins in Gala") == "3"

  fill(phone, "Noor, bins in Gala", "4")
  choose_backup(phone, contents)
  expect phone.is_visible("Restored 0 days, and left the 2 that you already had.")
  expect phone.value("Noor, bins in Gala") == "4"
}

test "the wrong file restores nothing" {
  tab = open_tab("/")
  choose_backup(tab, "Date,Picker".bytes)
  expect tab.has_text(css(".toast"), "Nothing was restored.") and totals(tab) == sample_totals
}

test "the dialog says so if its backup would be refused" {
  tab = open_own_day()
  respell(tab, "Noor", "kai")
  open_backups(tab)
  expect tab.texts(css("dialog .alert"))
    == ["A backup can't be restored until the names on Sep 24 are put right."]
}

test "the dialog says so if its backup would leave out a day" {
  tab = open_own_day()
  tab.store_file("days/2026-09-25", "nonsense".bytes)
  tab.reload()
  open_backups(tab)
  expect tab.count(css("dialog .alert"), showing: "A backup leaves out 2026-09-25") == 1
}

test "a backup restores every saved day, or else the dialog has warned that it won't" {
  set_time_limit(120s)
  office = open_own_day()
  start_day(office, "2026-09-25")
  respell(office, "Noor", each("Nur", "kai", " Noor", "No  or", "", "Kai\u{200b}", "\""))
  open_backups(office)
  was_warned = office.count(css("dialog .alert")) > 0
  office.click("Download a backup")

  phone = open_tab("/", browser: "phone")
  choose_backup(phone, office.downloads()[0].body)
  has_all = ["days/2026-09-24", "days/2026-09-25"].all(
    key => phone.stored_file(key)?.text() == office.stored_file(key)?.text()
  )
  expect was_warned == not has_all
}
