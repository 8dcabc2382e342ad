import test_tabs { css }
import ./steps { approve, open_with, syllabary_line }

with test_tabs

test "the handout has her spellings, the notes as written, and a mark on what's undecided" {
  tab = open_with("# Food\nKá:wi a²ma³! = coffee | water\nsvgta = apple")
  approve(tab, "coffee", "ᎧᏫ")
  tab.click("Handout")
  expect syllabary_line(tab) == ["ᎧᏫ", "ᎠᎹ!", "[?]"]
  expect tab.texts(css(".pronunciation")) == ["Ká:wi", "a²ma³!", "svgta"]
  expect tab.texts(css(".english")) == ["coffee", "water", "apple"]
  expect tab.count(css(".key p")) == 3
  expect tab.has_text(css(".alert"), "1 word is still marked, and will print as [?].")

  tab.click("Copy all three lines")
  expect tab.copied() == "Food\n\nᎧᏫ\tᎠᎹ!\nKá:wi\ta²ma³!\ncoffee\twater\n\n[?]\nsvgta\napple"

  tab.click("Ask the elder")
  expect tab.texts(css(".question h3")) == ["svgta"]
}

test "the key explains only the kinds of spelling that the handout has" {
  tab = open_with("ama = water")
  tab.click("Handout")
  expect tab.texts(css(".key p"))
    == ["Spellings with no underline are suggestions from the syllable chart."]
  expect tab.count(css(".alert")) == 0
}

test "a practice edition blanks one line, but not the marks" {
  tab = open_with("ama svgta = water | apple")
  tab.click("Handout")
  tab.type("Edition", "Fill in the syllabary")
  expect not tab.is_visible("ᎠᎹ") and tab.is_visible("[?]") and tab.is_visible("water")
  tab.type("Edition", "Fill in the English")
  expect tab.is_visible("ᎠᎹ") and not tab.is_visible("water")
}

test "a word's three lines stay in one column when a long phrase wraps on a phone" {
  tab = open_with("{"aquadu:li ".repeat(9)}= {"I want | ".repeat(8)}the last")
  tab.resize(390, 800)
  tab.click("Handout")
  [top, middle, bottom] = ["syllabary", "pronunciation", "english"].map(
    line => tab.bounding_box(css(".word:last-child .{line}"))
  ) else panic("there are three lines")
  expect top.x == middle.x and middle.x == bottom.x
  expect top.y < middle.y < bottom.y < top.y + 100.0
  expect tab.bounding_box(css(".word:first-child")).y < top.y - 100.0
  expect not tab.overflows_horizontally(css("html"))
}

test "an empty lesson has nothing to print" {
  tab = open_with(" ")
  tab.click("Handout")
  expect tab.is_visible("This lesson has no notes yet.") and tab.is_disabled("Print the handout")
}
