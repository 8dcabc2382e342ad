// Steps that the tests of joining share.
import test_tabs { BrowserTab, css, open_tab }
import ./steps { pick }

// A tab of its own browser, whose open lesson is Mara's, with these notes.
pub fn computer(browser: Str, notes: Str) -> BrowserTab {
  tab = open_tab("/", browser: browser)
  tab.type("Notes", notes)
  tab
}

// Records her spelling on this day of January. The tests' own clock stands at the 1st of March.
pub fn approve_on(tab: BrowserTab, day: Int, word: Str, spelling: Str, is_kept: Bool = false) {
  pick(tab, word)
  tab.type("Her spelling", spelling)
  if is_kept { tab.click(css("dialog input[type=checkbox]")) }
  tab.click("She approves this")
  saved = tab.stored(:unsent, "notebook") else panic("her answer was saved")
  tab.store(:unsent, "notebook", saved.replace("2027-03-01", "2027-01-{day.zero_pad(2)}"))
}

pub fn backup_of(tab: BrowserTab) -> List<u8> {
  tab.click("Backup")
  tab.click("Download a backup")
  tab.downloads().last()?.body else panic("it was downloaded")
}

pub fn offer(tab: BrowserTab, backup: [u8]) {
  tab.click("Backup")
  tab.add_file("backup.json", "application/json", backup)
  tab.type(css("#join input"), "backup.json")
}

pub fn counts(tab: BrowserTab) -> Text { tab.texts(css("main section > h2")).join(", ") }

// The cells of a table's rows, with a bar after each but the last.
pub fn cells(tab: BrowserTab, within: Str) -> Text {
  tab.texts(css("{within} tbody td")).join(" | ")
}

pub fn word_list(tab: BrowserTab) -> Text {
  tab.click("Word list")
  cells(tab, "main")
}

// The syllabary line, once the open lesson has these notes.
pub fn spelled(tab: BrowserTab, notes: Str) -> Text {
  tab.click("Lesson")
  tab.type("Notes", notes)
  tab.texts(css(".word .syllabary")).join(" ")
}

pub fn has_nothing_to_join(tab: BrowserTab, backup: [u8]) -> Bool {
  offer(tab, backup)
  is_empty = tab.is_visible("There's nothing to join")
  tab.click(if is_empty { "Close" } else { "Cancel" })
  is_empty
}

// Opening the backup is only offered, and then canceled.
pub fn warning_for(tab: BrowserTab, backup: [u8]) -> Text {
  tab.click("Backup")
  tab.add_file("backup.json", "application/json", backup)
  tab.type(css("#open input"), "backup.json")
  question = tab.texts(css("dialog")).join("")
  tab.click("Cancel")
  question
}
