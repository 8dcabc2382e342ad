import test_tabs { css, open_tab }
import ./views/steps { new_lesson, syllabary_line, word_list }

with test_tabs

test "the first screen shows the sample lesson in three lines" {
  tab = open_tab("/")
  expect tab.texts(css(".word .syllabary")) == [
    "ᎣᏏᏲ,", "ᏙᎯᏧ?", "ᎣᏍᏓ,", "ᏂᎯᎾ?", "[?]", "ᏣᏚᎵᏍ?", "ᎥᎥ,", "ᎠᎹ", "ᎠᏆᏚᎵ.",
    "[?]", "ᎠᎴ", "ᎦᏚ", "ᎠᎩᎭ.", "[?]", "ᎠᎩᎭ.", "ᏩᏙ!",
  ]
  expect tab.texts(css(".undecided .pronunciation")) == ["Ka:wi", "Svgta", "Ata"]
  expect tab.texts(css(".legend li")) == ["0 approved", "13 suggested", "3 marked for the elder"]
}

test "README.md's example runs as it's shown" {
  tab = new_lesson("Ka:wi aquadu:li. = coffee | I want")
  expect syllabary_line(tab) == ["[?]", "ᎠᏆᏚᎵ."]
  tab.click("Elder's sheet")
  expect tab.texts(css(".question :is(h3, .meaning, .context, .prompt, .choice)"))
    == ["Ka:wi", "“coffee”", "Ka:wi aquadu:li.", "Which is right?", "ᎧᏫ ka-wi", "ᎦᏫ ga-wi"]

  tab.click("Approve ᎧᏫ for Ka:wi")
  tab.click("Handout")
  tab.click("Copy all three lines")
  expect tab.copied() == "ᎧᏫ\tᎠᏆᏚᎵ.\nKa:wi\taquadu:li.\ncoffee\tI want"
  expect word_list(tab) == "ᎧᏫ | ka-wi | Ka:wi | coffee | Mara | 2027-03-01"
}

test "notes are converted as they're typed, and are there after a reload" {
  tab = open_tab("/")
  tab.type("Notes", "# Water\n1. á:ma a²qua³duli = salt | I want\nosda sunalei = good morning")
  tab.reload()
  expect tab.texts(css(".interlinear h3")) == ["Water"]
  expect tab.texts(css(".word .syllabary")) == ["1.", "ᎠᎹ", "ᎠᏆᏚᎵ", "ᎣᏍᏓ", "ᏑᎾᎴᎢ"]
  expect tab.texts(css(".word .pronunciation")) == ["1.", "á:ma", "a²qua³duli", "osda", "sunalei"]
  expect tab.texts(css(".word:nth-child(3) .english")) == ["I want"]
  expect tab.texts(css(".english.whole")) == ["good morning"]

  tab.type("Notes", "")
  expect tab.is_visible("Paste some notes, and the syllabary will appear here as you type.")
}

test "the page says so if what was saved can't be read" {
  tab = open_tab("/")
  expect tab.count(css("main > .alert")) == 0
  tab.store(:unsent, "notebook", "\{ broken")
  tab.reload()
  expect tab.has_text(css("main > .alert"), "couldn't be read")
}

test "on paper, the sheet has only the open questions, and room to write" {
  tab = open_tab("/")
  tab.click("Elder's sheet")
  tab.click("Approve ᎠᏓ for Ata")
  expect tab.is_visible("Ata")
    and tab.is_visible("Print the sheet")
    and not tab.is_visible("Or write it here:")
  tab.set_printing(true)
  expect tab.is_visible("Ka:wi") and tab.is_visible("Svgta") and tab.is_visible("Or write it here:")
  expect not tab.is_visible("Ata") and not tab.is_visible("Print the sheet")
}

test "every screen fits a phone" {
  tab = open_tab("/")
  tab.resize(360, 740)
  for step in [
    "Elder's sheet", "Approve ᎠᏓ for Ata", "Largest", "Handout", "Word list", "Writers", "Chart",
    "Backup",
  ] {
    tab.click(step)
    expect not tab.overflows_horizontally(css("html"))
  }
}

test "clicking and typing at random never breaks the page" {
  set_time_limit(2m)
  tab = open_tab("/?view={each("lesson", "writers", "chart")}")
  tab.run_random_steps(60)
}
