import test_tabs { css, open_tab }
import ./steps { approve, open_with, syllabary_line }

with test_tabs

test "a mapping changes the suggestions, but never her spelling" {
  tab = open_with("xiyo = hello\njisdu = rabbit\njalagi = Cherokee")
  approve(tab, "rabbit", "ᏥᏍᏚ")
  tab.click("Writers")
  expect tab.texts(css(".marked button")) == ["xiyo"]
  tab.type("They write", "X")
  tab.type("It stands for", "s")
  tab.click("Add")
  tab.type("They write", "j")
  tab.type("It stands for", "y")
  tab.click("Add")
  tab.click("Remove the mapping for ch")
  expect tab.texts(css(".mappings span")) == ["j → y", "t → t or d", "k → k or g", "x → s"]
  expect tab.count(css(".marked button")) == 0

  tab.type("A word to try", "jisdu")
  expect tab.is_visible("She approved ᏥᏍᏚ, which comes before any mapping.")

  tab.click("Lesson")
  expect syllabary_line(tab) == ["ᏏᏲ", "ᏥᏍᏚ", "ᏯᎳᎩ"]
}

test "a habit is for one writer, and can be tried at once" {
  tab = open_tab("/?view=writers")
  tab.type("A word to try", "aama")
  expect tab.texts(css(".syllable small")) == ["a", "a", "ma"]
  tab.click("Doubles long vowels")
  expect tab.texts(css(".syllable small")) == ["a", "ma"]
  tab.click("Joel")
  expect not tab.is_checked("Doubles long vowels") and tab.is_checked("Spells vowels as in English")
}

test "a half-typed mapping is refused, and doesn't move to another writer" {
  tab = open_tab("/?view=writers")
  tab.type("They write", "x")
  tab.click("Add")
  expect tab.has_text(css("form .alert"), "Type what the letters stand for")
  expect tab.count(css(".mappings li")) == 4
  tab.click("Joel")
  expect tab.value("They write") == ""
}

test "writers are added, renamed and removed, unless they have lessons" {
  tab = open_tab("/?view=writers")
  expect tab.is_disabled("Remove")
  tab.click("New writer")
  tab.type("Name", "Ruth")
  tab.click("Save")
  tab.click("Rename")
  tab.type("Name", "Joel")
  tab.click("Save")
  expect tab.is_visible("There's already a writer with that name.")
  tab.type("Name", "Ruthie")
  tab.click("Save")
  expect tab.texts(css("[role=tab]")) == ["Mara", "Joel", "Ruthie"]

  tab.click("Remove")
  tab.click("Remove writer")
  expect tab.texts(css("[role=tab]")) == ["Mara", "Joel"]
}
