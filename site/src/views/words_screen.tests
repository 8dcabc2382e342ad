import test_tabs { becomes_true, css, open_tab }
import ./steps { approve, enter_spelling, open_with, syllabary_line }

with test_tabs

test "the list has each answer once, in the syllabary's order" {
  tab = open_with(
    "Ká:wi, = coffee\nsvgta agiha = I have an apple, a red one\nata = wood\nama = water"
  )
  approve(tab, "svgta", "ᏒᎦᏔ")
  approve(tab, "coffee", "ᎦᏫ")
  approve(tab, "coffee", "ᎧᏫ")
  approve(tab, "wood", "ᎠᏓ")
  tab.click("Word list")
  expect tab.texts(css("tbody .spelling")) == ["ᎠᏓ", "ᎧᏫ", "ᏒᎦᏔ"]
  expect tab.texts(css("tbody td"))[6..11] == ["ᎧᏫ", "ka-wi", "Ká:wi", "coffee", "Mara"]

  tab.click("Download as CSV")
  expect tab.downloads()[0].body.starts_with("\u{feff}")
  lines = tab.downloads()[0].text().lines().map(line => line.cut_last(',').0)
  expect lines == [
    "Syllabary,Syllables,As written,English,Writer",
    "ᎠᏓ,a-da,ata,wood,Mara",
    "ᎧᏫ,ka-wi,Ká:wi,coffee,Mara",
    "ᏒᎦᏔ,sv-ga-ta,svgta,\"in “I have an apple, a red one”\",Mara",
  ]

  tab.type(css("input[type=search]"), "apple")
  expect becomes_true(2s, () => tab.texts(css("tbody .spelling")) == ["ᏒᎦᏔ"])
}

test "an answer is changed from the list, and the lesson follows" {
  tab = open_with("kawi = coffee\nsvgta = apple")
  approve(tab, "coffee", "ᎦᏫ")
  approve(tab, "apple", "ᏒᎦᏔ")
  tab.click("Word list")
  tab.click("ᎦᏫ")
  enter_spelling(tab, "kawi")
  expect tab.texts(css("tbody .spelling")) == ["ᎧᏫ", "ᏒᎦᏔ"]
  tab.click("Lesson")
  expect syllabary_line(tab) == ["ᎧᏫ", "ᏒᎦᏔ"]
}

test "one writer's answer is offered for another's word, and isn't assumed" {
  tab = open_tab("/?view=words")
  expect tab.is_visible("She hasn't approved any words yet")
  tab.click("Go to the lesson")
  approve(tab, "Svgta", "ᏒᎦᏔ")
  tab.click("Switch lesson")
  tab.click("In the woods (sample) · Joel")
  tab.click("Elder's sheet")
  tab.click("Approve ᏒᎦᏔ for Suh-g-tah")
  tab.click("Word list")
  expect tab.texts(css("tbody td:nth-child(5)")) == ["Mara", "Joel"]
}
