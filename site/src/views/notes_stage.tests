import test_tabs { BrowserTab, css }
import ./steps { approve, approved, open_with, pick, syllabary_line }

with test_tabs

// Each column that's drawn, as "syllabary/pronunciation/English".
fn columns(tab: BrowserTab) -> List<Text> {
  pronunciation = tab.texts(css(".word .pronunciation"))
  english = tab.texts(css(".word .english"))
  var found = List<Text>()
  for i, syllabary in tab.texts(css(".word .syllabary")) {
    found.push("{syllabary}/{pronunciation[i]}/{english[i]}")
  }

  found
}

test "a pasted list is spelled, and its marked words reach the elder's sheet" {
  tab = open_with("1.\tosiyo – hello\n2.\tsvgta – apple\n3.\tkawi – coffee")
  expect columns(tab)
    == ["1./1./", "ᎣᏏᏲ/osiyo/hello", "2./2./", "[?]/svgta/apple", "3./3./", "[?]/kawi/coffee"]
  expect tab.texts(css(".legend li")) == ["0 approved", "1 suggested", "2 marked for the elder"]

  tab.click("Elder's sheet")
  expect tab.texts(css(".question h3")) == ["svgta", "kawi"]
  expect tab.texts(css(".prompt")) == ["How is this written?", "Which is right?"]
  expect tab.texts(css(".choice")) == ["ᎧᏫ ka-wi", "ᎦᏫ ga-wi"]
}

test "a word processor's soft line break starts a new phrase" {
  tab = open_with("osiyo = hello\u{b}svgta = apple\u{2028}kawi = coffee")
  expect columns(tab) == ["ᎣᏏᏲ/osiyo/hello", "[?]/svgta/apple", "[?]/kawi/coffee"]
}

test "a word in a list keeps her spelling" {
  tab = open_with("svgta = apple")
  approve(tab, "svgta", "ᏒᎦᏔ")
  tab.type("Notes", "2.\tsvgta\tapple")
  tab.click("Handout")
  expect columns(tab) == ["2./2./", "ᏒᎦᏔ/svgta/apple"]
  expect tab.texts(css(".handout .approved .syllabary")) == ["ᏒᎦᏔ"]
}

test "numbers, bullets and dashes before the first word stay as written, and take no English" {
  tab = open_with("•\tá:ma aquaduli - salt | I want\n4 - wado - thank you\n5\thisgi")
  expect columns(tab) == [
    "•/•/", "ᎠᎹ/á:ma/salt", "ᎠᏆᏚᎵ/aquaduli/I want",
    "4/4/", "-/-/", "ᏩᏙ/wado/thank you",
    "5/5/", "ᎯᏍᎩ/hisgi/",
  ]
  expect tab.count(css(".english.whole")) == 0
}

test "a dash between no-break spaces parts a line" {
  tab = open_with("sagwu\u{a0}–\u{a0}one")
  expect columns(tab) == ["ᏌᏊ/sagwu/one"]
}

test "a line parts at its first spaced dash, of whichever kind" {
  tab = open_with("ama – water - cold")
  expect columns(tab) == ["ᎠᎹ/ama/water - cold"]
  expect tab.texts(css(".legend li")) == ["0 approved", "1 suggested", "0 marked for the elder"]
}

test "an equals sign comes before a tab, and a tab before a dash" {
  tab = open_with("3.\tama = water - cold\nama\twater - cold\no-si-yo - hello\n= water")
  expect columns(tab)
    == ["3./3./", "ᎠᎹ/ama/water - cold", "ᎠᎹ/ama/water - cold", "ᎣᏏᏲ/o-si-yo/hello"]
  expect tab.texts(css(".english.whole")) == ["water"]
}

test "a label with a letter is a word" {
  tab = open_with("a)\tama = water")
  expect columns(tab) == ["Ꭰ)/a)/", "ᎠᎹ/ama/"]
  expect tab.texts(css(".english.whole")) == ["water"]
}

test "dots with no space make one marked word, with a note that the handout leaves out" {
  written = each("osiyo...wado", "osiyo..wado", "osiyo…wado")
  tab = open_with(written)
  expect columns(tab) == ["[?]/{written}/"]
  expect tab.texts(css(".doubt")) == ["If “{written}” is two words, add a space between them."]
  pick(tab, written)
  expect tab.texts(css(".divisions"))
    == ["No spelling is offered. If it's two words, add a space between them."]
  tab.click("Cancel")

  tab.click("Elder's sheet")
  expect tab.texts(css(".prompt")) == ["How is this written?"] and tab.count(css(".choice")) == 0
  tab.click("Handout")
  expect columns(tab) == ["[?]/{written}/"] and not tab.has_text(css("main"), "add a space")
}

test "dots around a word, and one between its syllables, bring no mark or note" {
  tab = open_with("osiyo... wado\n...osiyo...\no.si.yo\nosiyo… wado 1...5")
  expect syllabary_line(tab) == ["ᎣᏏᏲ...", "ᏩᏙ", "...ᎣᏏᏲ...", "ᎣᏏᏲ", "ᎣᏏᏲ…", "ᏩᏙ", "1...5"]
  expect tab.count(css(".doubt")) == 0
}

test "her spelling stands for a word with dots in it" {
  tab = open_with("osiyo...wado")
  approve(tab, "osiyo", "ᎣᏏᏲ ᏩᏙ")
  expect approved(tab) == ["ᎣᏏᏲ ᏩᏙ"]
}
