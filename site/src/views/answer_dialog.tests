import test_tabs { css, open_tab }
import ./steps { approve, enter_spelling, open_with, pick, syllabary_line }

with test_tabs

test "a word's dialog shows each stage, and her choice reaches every use" {
  tab = open_with("Ká:wi = coffee\nká:wi jaduli = you want coffee")
  pick(tab, "coffee")
  expect tab.texts(css(".stages dd:not(.divisions)")) == ["Ká:wi", "kawi", "k or gawi"]
  expect tab.texts(css(".syllable")) == ["Ꭷ ka", "Ꮻ wi", "Ꭶ ga", "Ꮻ wi"]

  tab.click("ᎧᏫ")
  tab.click("She approves this")
  tab.reload()
  expect syllabary_line(tab) == ["ᎧᏫ", "ᎧᏫ", "ᏣᏚᎵ"]
  expect tab.texts(css(".legend li")) == ["2 approved", "1 suggested", "0 marked for the elder"]
}

test "a word with no spelling is tapped out on the chart" {
  tab = open_with("svgta = apple")
  pick(tab, "svgta")
  expect tab.texts(css(".stuck")) == ["? g"]
  for name in ["sv", "ga", "da"] { tab.click("Type {name}") }
  tab.click("Erase the last character")
  tab.click("Type ta")
  tab.click("She approves this")
  expect syllabary_line(tab) == ["ᏒᎦᏔ"]
}

test "nothing is approved until the spelling can be read and the form is sent" {
  tab = open_with("svgta = apple")
  pick(tab, "svgta")
  tab.click("She approves this")
  expect tab.is_visible("Choose a spelling, tap it out on the chart, or type it.")
  enter_spelling(tab, "svgta")
  expect tab.has_text(css("dialog .danger"), "doesn't divide")

  tab.type("Her spelling", "sv-ga-ta")
  expect tab.texts(css(".preview")) == ["That's ᏒᎦᏔ"]
  tab.click("Cancel")
  expect syllabary_line(tab) == ["[?]"]
  pick(tab, "svgta")
  expect tab.value("Her spelling") == ""
}

test "her answer beats a suggestion until it's withdrawn, which asks first" {
  tab = open_with("osiyo = hello")
  approve(tab, "osiyo", "ᏏᏲ")
  pick(tab, "osiyo")
  tab.click("Withdraw her answer")
  tab.click(css("dialog.confirm button", text: "Cancel"))
  expect syllabary_line(tab) == ["ᏏᏲ"]

  tab.click("Withdraw her answer")
  tab.click("Withdraw")
  expect syllabary_line(tab) == ["ᎣᏏᏲ"]
}

test "a word that turns up with other English is pointed out, and can get its own answer" {
  tab = open_with("Ata = wood")
  approve(tab, "Ata", "ᎠᏓ")
  tab.type("Notes", "Ata = wood\nata = girl\nama = water | salt")
  expect tab.texts(css(".doubt")) == [
    "She approved “ata” when it meant “wood”. If this is another word, select it and ask her.",
    "This line has 1 word but 2 pieces of English, so they aren't paired up.",
  ]

  approve(tab, "girl", "ᎠᏔ")
  expect syllabary_line(tab) == ["ᎠᏓ", "ᎠᏔ", "ᎠᎹ"] and tab.count(css(".doubt")) == 1
}

test "a word that she approved in a phrase can turn out to have two meanings" {
  tab = open_with("Ata agiha = I have some wood")
  approve(tab, "Ata", "ᎠᏓ")
  tab.type("Notes", "Ata agiha = I have some wood\nata = firewood\nata = girl")
  doubts = tab.texts(css(".doubt"))
  approve(tab, "girl", "ᎠᏔ")
  expect syllabary_line(tab) == ["ᎠᏓ", "ᎠᎩᎭ", "ᎠᏓ", "ᎠᏔ"]

  doubt = "“ata” has more than one meaning here, and she wasn't asked about this one. If it's another word, select it and ask her."
  expect doubts == [doubt, doubt] and tab.texts(css(".doubt")) == [doubt]
}

test "an answer that can't be saved stays in its form" {
  tab = open_with("svgta = apple")
  tab.set_storage_full(true)
  approve(tab, "svgta", "ᏒᎦᏔ")
  expect tab.value("Her spelling") == "ᏒᎦᏔ" and tab.has_text(css("main > .alert"), "couldn't save")

  tab.set_storage_full(false)
  tab.click("She approves this")
  expect tab.count(css("main > .alert")) == 0
  tab.reload()
  expect syllabary_line(tab) == ["ᏒᎦᏔ"]
}

test "two tabs keep each other's work" {
  first = open_with("svgta = apple\nkawi = coffee")
  second = open_tab("/")
  pick(first, "svgta")
  first.type("Her spelling", "ᏒᎦᏔ")
  approve(second, "kawi", "ᎧᏫ")
  second.type("Notes", "kawi = coffee\nsvgta = apple")
  first.click("She approves this")
  expect syllabary_line(first) == ["ᎧᏫ", "ᏒᎦᏔ"] and syllabary_line(second) == ["ᎧᏫ", "ᏒᎦᏔ"]
}

test "an answer can be kept to one meaning, and other uses of the word stay marked" {
  tab = open_with("ata = wood\nata agiha = I have a girl")
  pick(tab, "wood")
  tab.click("ᎠᏓ")
  tab.click("Only where the English is “wood”")
  tab.click("She approves this")
  expect syllabary_line(tab) == ["ᎠᏓ", "[?]", "ᎠᎩᎭ"]
  pick(tab, "wood")
  expect tab.is_checked("Only where the English is “wood”")
    and tab.is_disabled("Only where the English is “wood”")
}

test "an answer for any meaning can later be kept to the one that she was asked about" {
  tab = open_with("ata = wood")
  approve(tab, "wood", "ᎠᏓ")
  tab.type("Notes", "ata = wood\nata agiha = I have a girl")
  expect syllabary_line(tab) == ["ᎠᏓ", "ᎠᏓ", "ᎠᎩᎭ"]

  pick(tab, "wood")
  tab.click("Only where the English is “wood”")
  tab.click("She approves this")
  expect syllabary_line(tab) == ["ᎠᏓ", "[?]", "ᎠᎩᎭ"]
  tab.click("Backup")
  expect tab.has_text(css("main"), "2 lessons and 1 approved word,")
}

test "an answer that's kept to another meaning leaves the one for any meaning alone" {
  tab = open_with("ata = wood\nATA agiha = I have a girl\nata aquaduli = I want wood")
  approve(tab, "wood", "ᎠᏓ")
  pick(tab, "ATA")
  tab.click("ᎠᏔ")
  tab.click("Only where the English is “I have a girl”")
  tab.click("She approves this")
  expect syllabary_line(tab) == ["ᎠᏓ", "ᎠᏔ", "ᎠᎩᎭ", "ᎠᏓ", "ᎠᏆᏚᎵ"]
}
