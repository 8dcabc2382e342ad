// Steps that the page tests share, for lessons, her answers, the word list and the writers. Tabs
// share a notebook unless they name different browsers.
import test_tabs { BrowserTab, css, open_tab }

// Opens the sample, with these notes in place of those in Mara's lesson.
pub fn open_with(notes: Str, browser: Str = "tab") -> BrowserTab {
  tab = open_tab("/", browser: browser)
  tab.type("Notes", notes)
  tab
}

// Opens the sample, and adds a lesson of Mara's.
pub fn new_lesson(notes: Str, browser: Str = "tab") -> BrowserTab {
  tab = open_tab("/", browser: browser)
  start_lesson(tab, "Mara", notes)
  tab
}

pub fn start_lesson(tab: BrowserTab, writer: Str, notes: Str) {
  tab.click("New lesson")
  tab.type("Whose notes are they?", writer)
  tab.click("Start")
  tab.type("Notes", notes)
}

pub fn syllabary_line(tab: BrowserTab) -> List<Text> { tab.texts(css(".word .syllabary")) }

pub fn approved(tab: BrowserTab) -> List<Text> { tab.texts(css(".word.approved .syllabary")) }

// The syllabary of each line's first word.
pub fn first_words(tab: BrowserTab) -> List<Text> { tab.texts(css(".word:first-child .syllabary")) }

// The syllabary line, once the open lesson has these notes.
pub fn spelled(tab: BrowserTab, notes: Str) -> Text {
  tab.click("Lesson")
  tab.type("Notes", notes)
  syllabary_line(tab).join(" ")
}

// Each question on her sheet, with the spellings that it offers.
pub fn questions(tab: BrowserTab) -> List<Text> {
  tab.click("Elder's sheet")
  asked = tab.texts(css(".question h3, .question .choice [lang=chr]"))
  tab.click("Notes and spellings")
  asked
}

pub fn pick(tab: BrowserTab, written: Str) { tab.click(css("button.word", showing: written)) }

// Records her spelling in the dialog that's open. With `is_kept`, it's kept to the word's English.
pub fn enter_spelling(tab: BrowserTab, spelling: Str, is_kept: Bool = false) {
  tab.type("Her spelling", spelling)
  if is_kept { tab.click(css("dialog input[type=checkbox]")) }
  tab.click("She approves this")
}

pub fn approve(tab: BrowserTab, written: Str, spelling: Str, is_kept: Bool = false) {
  pick(tab, written)
  enter_spelling(tab, spelling, is_kept)
}

// Approves it on this day of January. The tests' own clock stands at the 1st of March.
pub fn approve_on(tab: BrowserTab, day: Int, written: Str, spelling: Str, is_kept: Bool = false) {
  approve(tab, written, spelling, is_kept)
  saved = tab.stored(:unsent, "notebook") else panic("her answer was saved")
  tab.store(:unsent, "notebook", saved.replace("2027-03-01", "2027-01-{day.zero_pad(2)}"))
}

pub fn withdraw(tab: BrowserTab, written: Str) {
  pick(tab, written)
  tab.click("Withdraw her answer")
  tab.click("Withdraw")
}

// The cells of a table's rows, with a bar after each but the last.
pub fn cells(tab: BrowserTab, within: Str) -> Text {
  tab.texts(css("{within} tbody td")).join(" | ")
}

// Opens the word list, and reads its cells.
pub fn word_list(tab: BrowserTab) -> Text {
  tab.click("Word list")
  cells(tab, "main")
}

// Reads the word list's spellings, and goes on to the lesson.
pub fn listed_spellings(tab: BrowserTab) -> List<Text> {
  tab.click("Word list")
  spellings = tab.texts(css("tbody .spelling"))
  tab.click("Lesson")
  spellings
}

// Withdraws a row of the word list, and goes on to the lesson.
pub fn withdraw_from_list(tab: BrowserTab, spelling: Str) {
  tab.click("Word list")
  tab.click(spelling)
  tab.click("Withdraw her answer")
  tab.click("Withdraw")
  tab.click("Lesson")
}

// This and the next three open the Writers screen, and stay there.
pub fn add_writer(tab: BrowserTab, name: Str) {
  tab.click("Writers")
  tab.click("New writer")
  tab.type("Name", name)
  tab.click("Save")
}

pub fn rename_writer(tab: BrowserTab, name: Str) {
  tab.click("Writers")
  tab.click("Rename")
  tab.type("Name", name)
  tab.click("Save")
}

pub fn add_mapping(tab: BrowserTab, written: Str, sounds: Str) {
  tab.click("Writers")
  tab.type("They write", written)
  tab.type("It stands for", sounds)
  tab.click("Add")
}

pub fn writer_names(tab: BrowserTab) -> List<Text> {
  tab.click("Writers")
  tab.texts(css("[role=tab]"))
}
