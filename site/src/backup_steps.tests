// Steps that the page tests of backups and restores share.
import test_tabs { BrowserTab, css, open_tab, wait }
import ./helpers { go_to }

pub fn open_backups(tab: BrowserTab) {
  tab.click("More")
  tab.click("Back up or restore")
}

pub fn choose_backup(tab: BrowserTab, contents: [u8]) {
  open_backups(tab)
  tab.add_file("backup.json", "application/json", contents)
  tab.type(css("input[type=file]"), "backup.json")
  wait(1s)
}

pub fn back_up(tab: BrowserTab) -> List<u8> {
  open_backups(tab)
  tab.click("Download a backup")
  tab.click("Close")
  files = tab.downloads()
  copy files[files.size - 1].body
}

pub fn restore_in_empty_browser(name: Str, contents: [u8]) -> BrowserTab {
  tab = open_tab("/", browser: name)
  choose_backup(tab, contents)
  go_to(tab, "Payday")
  tab
}
