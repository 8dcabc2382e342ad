// Steps that the page tests share.
import test_tabs { BrowserTab, css, open_tab }

pub fn pick(tab: BrowserTab, written: Str) { tab.click(css("button.word", showing: written)) }

pub fn syllabary_line(tab: BrowserTab) -> List<Text> { tab.texts(css(".word .syllabary")) }

pub fn open_with(notes: Str) -> BrowserTab {
  tab = open_tab("/")
  tab.type("Notes", notes)
  tab
}

pub fn approve(tab: BrowserTab, written: Str, spelling: Str) {
  pick(tab, written)
  tab.type("Her spelling", spelling)
  tab.click("She approves this")
}

pub fn start_lesson(tab: BrowserTab, writer: Str, notes: Str) {
  tab.click("New lesson")
  tab.type("Whose notes are they?", writer)
  tab.click("Start")
  tab.type("Notes", notes)
}

pub fn new_lesson(notes: Str, browser: Str = "desk") -> BrowserTab {
  tab = open_tab("/", browser: browser)
  start_lesson(tab, "Mara", notes)
  tab
}

// Each question on her sheet, with the spellings that it offers.
pub fn questions(tab: BrowserTab) -> List<Text> {
  tab.click("Elder's sheet")
  asked = tab.texts(css(".question h3, .question .choice [lang=chr]"))
  tab.click("Notes and spellings")
  asked
}

pub fn approved(tab: BrowserTab) -> List<Text> { tab.texts(css(".word.approved .syllabary")) }

pub fn withdraw(tab: BrowserTab, written: Str) {
  pick(tab, written)
  tab.click("Withdraw her answer")
  tab.click("Withdraw")
}
