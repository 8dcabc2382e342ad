// A word that she has spelled two ways, for different English, has two meanings in every lesson.
import test_tabs { BrowserTab, css }
import ./old_notebooks { old_answer, old_notebook, saved_as }
import ./steps {
  approve, approve_on, approved, enter_spelling, first_words, listed_spellings, new_lesson, pick,
  questions, spelled, start_lesson, withdraw_from_list,
}

with test_tabs

const phrases = "ata agiha = I have wood\nata osda = the girl is good\nAta agiha. = I have wood."

fn with_wood_and_girl() -> BrowserTab {
  tab = new_lesson("ata = wood")
  approve_on(tab, 5, "ata", "ᎠᏓ", is_kept: true)
  tab.type("Notes", "ata = girl")
  approve_on(tab, 5, "ata", "ᎠᏔ", is_kept: true)
  tab
}

test "she's asked about each phrase of a later lesson, and each answer is kept to its English" {
  set_time_limit(2m)
  tab = with_wood_and_girl()
  start_lesson(tab, "Mara", phrases)
  expect questions(tab) == ["ata", "ᎠᏓ", "ᎠᏔ", "ata", "ᎠᏓ", "ᎠᏔ"]
  tab.click("Elder's sheet")
  expect tab.texts(css(".context > *"))
    == ["ata agiha", "I have wood", "ata osda", "the girl is good"]
  tab.click(css(".question:first-of-type button.choice", showing: "ᎠᏓ"))
  expect tab.is_visible("1 word to ask about")
  tab.click("Notes and spellings")
  expect first_words(tab) == ["ᎠᏓ", "[?]", "ᎠᏓ"]

  tab.click("Elder's sheet")
  tab.click("Approve ᎠᏔ for ata")
  tab.click("Notes and spellings")
  expect first_words(tab) == ["ᎠᏓ", "ᎠᏔ", "ᎠᏓ"] and tab.count(css(".doubt")) == 0
  expect listed_spellings(tab) == ["ᎠᏓ", "ᎠᏓ", "ᎠᏔ", "ᎠᏔ"]
}

test "an answer that's recorded in the notes is kept to its phrase's English too" {
  tab = with_wood_and_girl()
  start_lesson(tab, "Mara", phrases)
  approve(tab, "Ata", "ᎠᏓ")
  expect first_words(tab) == ["ᎠᏓ", "[?]", "ᎠᏓ"]
}

test "the phrases are one question if she has no answers, or one spelling, or for another writer" {
  set_time_limit(2m)
  expect questions(new_lesson(phrases, "laptop")) == ["ata", "ᎠᏔ", "ᎠᏓ"]

  tab = with_wood_and_girl()
  start_lesson(tab, "Joel", "ata = wood\nata = wood.\nata")
  expect questions(tab) == ["ata", "ᎠᏓ", "ᎠᏔ"]

  start_lesson(tab, "Mara", "ata = girl")
  approve(tab, "ata", "ᎠᏓ")
  tab.type("Notes", phrases)
  expect questions(tab) == ["ata", "ᎠᏓ", "ᎠᏔ"]
}

const not_asked = "She has spelled “ata” more than one way, and wasn't asked about this use. If it's another word, select it and ask her."

test "an approved use keeps its spelling, and is pointed out until she's asked about its English" {
  set_time_limit(2m)
  tab = new_lesson("ata = wood")
  approve(tab, "wood", "ᎠᏓ")
  tab.type("Notes", "ata agiha = I have a girl")
  expect tab.count(css(".doubt")) == 0
  approve(tab, "ata", "ᎠᏔ")
  tab.click("Keep both")

  start_lesson(tab, "Mara", each("ata agiha = I have a daughter", "ata"))
  expect approved(tab) == ["ᎠᏓ"] and tab.texts(css(".doubt")) == [not_asked]
  expect questions(tab).is_empty()
  tab.click("Handout")
  expect tab.count(css(".doubt")) == 0

  tab.click("Notes and spellings")
  approve(tab, "ata", "ᎠᏔ")
  expect approved(tab) == ["ᎠᏔ"] and tab.count(css(".doubt")) == 0
  expect spelled(tab, "ata = wood") == "ᎠᏓ"
}

test "two spellings for just the same English don't give the word two meanings" {
  given = [
    old_answer("ata", "girl", "ᎠᏓ", 5, is_kept: true),
    old_answer("ata", "girl.", "ᎠᏔ", 7, is_kept: true),
  ]
  expect questions(saved_as(old_notebook(phrases, given))) == ["ata", "ᎠᏓ", "ᎠᏔ"]
}

const two_meanings = "“ata” has more than one meaning here, and she wasn't asked about this one. If it's another word, select it and ask her."

test "a use that may be another word has one note, and its answer starts out kept to its English" {
  set_time_limit(2m)
  tab = new_lesson("ata agiha = I have wood")
  approve(tab, "ata", "ᎠᏓ")
  tab.type("Notes", "ata = girl")
  approve(tab, "ata", "ᎠᏔ", is_kept: true)

  notes = "ata = firewood\nata osda = it is good"
  tab.type("Notes", notes)
  expect approved(tab) == ["ᎠᏓ", "ᎠᏓ"] and tab.texts(css(".doubt")) == [two_meanings, not_asked]
  for at, english in ["firewood", "it is good"] {
    tab.click(css(".passage:nth-child({at + 1}) .word:first-child"))
    expect tab.is_checked("Only where the English is “{english}”")
    tab.click("Cancel")
  }

  tab.type("Notes", "ata = log")
  pick(tab, "ata")
  tab.click("Only where the English is “log”")
  enter_spelling(tab, "ᎠᏓ")
  tab.type("Notes", notes)
  expect tab.texts(css(".doubt")) == [
    "She approved “ata” when it meant “log”. If this is another word, select it and ask her.",
    not_asked,
  ]
}

test "the phrases are one question again once one of her two spellings is withdrawn" {
  set_time_limit(2m)
  tab = with_wood_and_girl()
  tab.type("Notes", "ata agiha = I have wood\nata osda = the girl is good")
  expect questions(tab) == ["ata", "ᎠᏓ", "ᎠᏔ", "ata", "ᎠᏓ", "ᎠᏔ"]

  withdraw_from_list(tab, "ᎠᏔ")
  expect first_words(tab) == ["[?]", "[?]"] and questions(tab) == ["ata", "ᎠᏓ", "ᎠᏔ"]
  tab.click("Elder's sheet")
  expect tab.texts(css(".context > *")) == ["ata agiha", "I have wood"]
}
