// English is the same whatever its spaces, and whatever punctuation is at its ends.
import test_tabs { css, open_tab }
import ./backup_steps { backup_of, offer_to_join }
import ./old_notebooks { old_answer, old_notebook, opened_from, saved_as }
import ./steps {
  approve, approve_on, approved, listed_spellings, new_lesson, spelled, syllabary_line, word_list,
}

with test_tabs

const a_girl: List<Text> = [
  "I have a girl",
  "I have a\u{a0}girl",
  "I have  a girl",
  "I have a girl.",
  "“I have a girl!”",
]

test "her spelling for a phrase stays, with other spaces in its English or punctuation around it" {
  set_time_limit(2m)
  tab = new_lesson("ata = wood")
  approve(tab, "wood", "ᎠᏓ")
  tab.type("Notes", "ata agiha = I have a girl")
  approve(tab, "ata", "ᎠᏔ")
  tab.click("Keep both")

  tab.type("Notes", "ata = wood\n" + a_girl.map(it => "ata agiha = {it}").join("\n"))
  expect approved(tab) == ["ᎠᏓ", "ᎠᏔ", "ᎠᏔ", "ᎠᏔ", "ᎠᏔ", "ᎠᏔ"] and tab.count(css(".doubt")) == 0
  tab.click("Handout")
  tab.click("Copy all three lines")
  expect tab.copied()
    == "ᎠᏓ\nata\nwood\n\n" + a_girl.map(it => "ᎠᏔ\tᎠᎩᎭ\nata\tagiha\n{it}").join("\n\n")
  expect listed_spellings(tab) == ["ᎠᏓ", "ᎠᏔ"]
}

test "two saved spellings that now share an English each stand where she gave it" {
  set_time_limit(2m)
  saved = old_notebook("ata = girl\nata = girl.", [
    old_answer("ata", "girl.", "ᎠᏔ", 7, is_kept: true),
    old_answer("ata", "girl", "ᎠᏓ", 5, is_kept: true),
  ])
  tab = if each(true, false) { saved_as(saved) } else { opened_from(saved) }
  expect approved(tab) == ["ᎠᏓ", "ᎠᏔ"]
  expect tab.texts(css(".doubt")).map(it => Text(it.cut_text(" Ask her").0)) == [
    "She also approved ᎠᏔ for “ata”, when asked about “girl.”.",
    "She also approved ᎠᏓ for “ata”, when asked about “girl”.",
  ]
  expect word_list(tab)
    == "ᎠᏓ | a-da | ata | girl | Mara | 2027-01-05 | ᎠᏔ | a-ta | ata | girl. | Mara | 2027-01-07"
}

test "an answer that was saved with a full stop in its English is found without one" {
  given = [old_answer("ata", "a  girl.", "ᎠᏔ", 7, is_kept: true)]
  tab = saved_as(old_notebook("ata = a girl\nata = a  girl.\nata = wood", given))
  expect syllabary_line(tab) == ["ᎠᏔ", "ᎠᏔ", "[?]"] and tab.count(css(".doubt")) == 0
}

test "English that's only punctuation is a meaning of its own" {
  tab = new_lesson("ata = ?")
  approve_on(tab, 5, "ata", "ᎠᏓ", is_kept: true)
  expect spelled(tab, "ata = ?\nata = wood\nata = !\nata") == "ᎠᏓ [?] [?] [?]"
}

test "having no English isn't the same as any English that's written" {
  tab = new_lesson("ata")
  approve_on(tab, 5, "ata", "ᎠᏓ", is_kept: true)
  expect spelled(tab, "ata\nata = no English\nata = (no English).") == "ᎠᏓ [?] [?]"
}

test "a word whose English differs only by a full stop is asked once, and has one meaning" {
  tab = new_lesson("Ata = a girl\nata = a  girl.")
  tab.click("Elder's sheet")
  expect tab.texts(css(".question h3")) == ["Ata"]
  tab.click("Approve ᎠᏔ for Ata")
  tab.click("Notes and spellings")
  expect spelled(tab, "ata agiha = I have it") == "ᎠᏔ ᎠᎩᎭ"
}

test "a phrase's English, and having none, are worded one way in the word list and another in a join" {
  set_time_limit(2m)
  tab = new_lesson("svgta agiha = I have an apple.\nkawi")
  approve(tab, "svgta", "ᏒᎦᏔ")
  approve(tab, "kawi", "ᎧᏫ", is_kept: true)
  tab.click("Word list")
  expect tab.texts(css("tbody td:nth-child(4)")) == ["", "in “I have an apple.”"]

  other = open_tab("/", browser: "laptop")
  offer_to_join(other, backup_of(tab))
  expect other.texts(css("tbody td:nth-child(3)"))
    == ["“I have an apple.”, and any other meaning", "only the word with no English"]
}
