import test_tabs { css, open_tab }
import ../backup_steps { back_up, choose_backup, open_backups, restore_in_empty_browser }
import ../helpers { answer_delete, open_own_day, respell, start_day }
import ../payday_steps { open_payday, pay_in_full, weeks }
import ../rules/example_days { usual_day }

with test_tabs

test "the dialog says so if its backup would be refused" {
  tab = open_own_day()
  respell(tab, "Noor", "kai")
  open_backups(tab)
  expect tab.texts(css("dialog .alert"))
    == ["A backup can't be restored until the names on Sep 24 are put right."]
}

test "the dialog says so if its backup would leave out a day" {
  tab = open_own_day()
  tab.store_file("days/2026-09-25", "nonsense".bytes)
  tab.reload()
  open_backups(tab)
  expect tab.count(css("dialog .alert"), showing: "A backup leaves out 2026-09-25") == 1
}

test "a backup restores every saved day, or else the dialog has warned that it won't" {
  set_time_limit(120s)
  office = open_own_day()
  start_day(office, "2026-09-25")
  respell(office, "Noor", each("Nur", "kai", " Noor", "No  or", "", "Kai\u{200b}", "\""))
  open_backups(office)
  was_warned = office.count(css("dialog .alert")) > 0
  office.click("Download a backup")

  phone = open_tab("/", browser: "phone")
  choose_backup(phone, office.downloads()[0].body)
  has_all = ["days/2026-09-24", "days/2026-09-25"].all(
    key => phone.stored_file(key)?.text() == office.stored_file(key)?.text()
  )
  expect was_warned == not has_all
}

test "payments are backed up without the sample once every day has been deleted" {
  office = open_payday([usual_day(21)])
  pay_in_full(office)
  answer_delete(office, "Delete")
  phone = restore_in_empty_browser("phone", back_up(office))
  expect weeks(phone) == ["Sep 21, 2026 Nothing due $337.50 overpaid"]
}
