// Steps that the page tests share, for saving, opening and joining a backup.
import test_tabs { BrowserTab, css }

pub fn backup_of(tab: BrowserTab) -> List<u8> {
  tab.click("Backup")
  tab.click("Download a backup")
  tab.downloads().last()?.body else panic("it was downloaded")
}

fn choose_file(tab: BrowserTab, field: Str, backup: [u8]) {
  tab.click("Backup")
  tab.add_file("backup.json", "application/json", backup)
  tab.type(css(field), "backup.json")
}

// This stops at the question.
pub fn offer_to_open(tab: BrowserTab, backup: [u8]) { choose_file(tab, "#open input", backup) }

// This stops at the preview.
pub fn offer_to_join(tab: BrowserTab, backup: [u8]) { choose_file(tab, "#join input", backup) }

// Replaces everything with the backup, and goes on to its lesson.
pub fn open_backup(tab: BrowserTab, backup: [u8]) {
  offer_to_open(tab, backup)
  tab.click("Replace")
  tab.click("Lesson")
}

// Opening the backup is only offered, and then canceled.
pub fn warning_for(tab: BrowserTab, backup: [u8]) -> Text {
  offer_to_open(tab, backup)
  question = tab.texts(css("dialog")).join("")
  tab.click("Cancel")
  question
}

// The headings of a join's preview.
pub fn counts(tab: BrowserTab) -> Text { tab.texts(css("main section > h2")).join(", ") }

pub fn has_nothing_to_join(tab: BrowserTab, backup: [u8]) -> Bool {
  offer_to_join(tab, backup)
  is_empty = tab.is_visible("There's nothing to join")
  tab.click(if is_empty { "Close" } else { "Cancel" })
  is_empty
}
