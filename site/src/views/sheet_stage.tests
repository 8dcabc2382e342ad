import test_tabs { css, open_tab, wait }
import ./steps {
  approved, enter_spelling, new_lesson, open_with, pick, spelled, start_lesson, syllabary_line,
}

with test_tabs

test "the sheet has each marked word with its choices, and her answers reach the lesson" {
  tab = open_tab("/")
  tab.click("Elder's sheet")
  expect tab.texts(css(".question h3")) == ["Ka:wi", "Svgta", "Ata"]
  expect tab.texts(css(".choice")) == ["ᎧᏫ ka-wi", "ᎦᏫ ga-wi", "ᎠᏔ a-ta", "ᎠᏓ a-da"]
  expect tab.texts(css(".context i")) == ["I have an apple and bread."]
  expect tab.is_visible("3 words to ask about") and not tab.is_disabled("Print the sheet")

  tab.click("Approve ᎠᏓ for Ata")
  tab.click("Approve ᎧᏫ for Ka:wi")
  expect tab.is_visible("1 word to ask about")
  tab.click("Write a spelling for Svgta")
  enter_spelling(tab, "svgata")
  expect tab.texts(css(".chosen")) == ["ᎧᏫ ka-wi", "ᏒᎦᏔ sv-ga-ta", "ᎠᏓ a-da"]
  expect tab.is_visible("Nothing left to ask") and tab.is_disabled("Print the sheet")

  tab.click("Notes and spellings")
  expect approved(tab) == ["ᎧᏫ", "ᏒᎦᏔ", "ᎠᏓ"]
}

test "a double click answers one question, and a slip can be changed" {
  tab = open_with("kawi = coffee\nata = wood")
  tab.click("Elder's sheet")
  tab.double_click("Approve ᎦᏫ for kawi")
  wait(1s)
  expect tab.is_visible("1 word to ask about")
  tab.click("Change ᎦᏫ")
  tab.click("ᎧᏫ")
  tab.click("She approves this")
  tab.click("Notes and spellings")
  expect syllabary_line(tab) == ["ᎧᏫ", "[?]"]
}

test "a word with two meanings gets two answers" {
  tab = open_with("Ata = wood\nata = young woman")
  tab.click("Elder's sheet")
  tab.click("Approve ᎠᏓ for Ata")
  tab.click("Approve ᎠᏔ for ata")
  tab.click("Notes and spellings")
  expect syllabary_line(tab) == ["ᎠᏓ", "ᎠᏔ"] and tab.count(css(".doubt")) == 0
}

test "her answer for a use with no English leaves the word's two meanings to be asked" {
  tab = open_with("ATA\nAta = wood\nata = young woman")
  tab.click("Elder's sheet")
  tab.click("Approve ᎠᏓ for ATA")
  expect tab.is_visible("2 words to ask about")
  tab.click("Approve ᎠᏔ for ata")
  tab.click("Notes and spellings")
  expect syllabary_line(tab) == ["ᎠᏓ", "[?]", "ᎠᏔ"]
  pick(tab, "ATA")
  expect tab.is_checked("Only where it has no English")
}

test "the sheet can take in suggestions and other lessons" {
  tab = open_with("ama = water")
  tab.click("Elder's sheet")
  expect tab.is_visible("Nothing left to ask")
  tab.click("Check suggestions too")
  expect tab.texts(css(".prompt")) == ["Is this right?"]
  tab.click("Check suggestions too")
  tab.click("Include every lesson")
  expect tab.texts(css(".question h3")) == ["dah-k-see", "Suh-g-tah"]
}

test "her print size is remembered" {
  tab = open_tab("/")
  tab.click("Elder's sheet")
  tab.click("Largest")
  tab.reload()
  tab.click("Elder's sheet")
  expect (tab.attribute(css(".sheet"), "style") else "").contains("32pt")
}

test "an h or a y that may begin a syllable sends an English speller's word to her" {
  tab = open_tab("/")
  start_lesson(tab, "Joel", "toheejoo\ntòheejoo\nayv")
  expect syllabary_line(tab) == ["[?]", "[?]", "[?]"]
  tab.click("Elder's sheet")
  expect tab.texts(css(".choice [lang=chr]")) == ["ᏙᎢᏧ", "ᏙᎯᏧ", "ᏙᎢᏧ", "ᏙᎯᏧ", "ᎡᎥ", "ᎠᏴ"]
}

test "a word that two lessons give two meanings is asked for each, if both are on the sheet" {
  set_time_limit(2m)
  tab = new_lesson("ata = wood")
  start_lesson(tab, "Mara", "ata = girl")
  tab.click("Elder's sheet")
  expect tab.texts(css(".question .meaning")) == ["“girl”"]
  tab.click("Include every lesson")
  expect tab.texts(css(".question h3"))[..2] == ["ata", "ata"]
  expect tab.texts(css(".question .meaning"))[..2] == ["“girl”", "“wood”"]

  tab.click(css(".question:first-of-type button.choice", showing: "ᎠᏔ"))
  tab.click("Notes and spellings")
  expect spelled(tab, "ata = girl\nata = wood\nata") == "ᎠᏔ [?] [?]"
}
