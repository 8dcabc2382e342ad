import test_tabs { BrowserTab, css, open_tab }
import ./steps { add_mapping, add_writer, approve, open_with, rename_writer, syllabary_line }

with test_tabs

test "a mapping changes the suggestions, but never her spelling" {
  tab = open_with("xiyo = hello\njisdu = rabbit\njalagi = Cherokee")
  approve(tab, "rabbit", "ᏥᏍᏚ")
  tab.click("Writers")
  expect tab.texts(css(".marked button")) == ["xiyo"]
  add_mapping(tab, "X", "s")
  add_mapping(tab, "j", "y")
  tab.click("Remove the mapping for ch")
  expect tab.texts(css(".mappings span")) == ["j → y", "t → t or d", "k → k or g", "x → s"]
  expect tab.count(css(".marked button")) == 0

  tab.type("A word to try", "jisdu")
  expect tab.is_visible("She approved ᏥᏍᏚ, which comes before any mapping.")

  tab.click("Lesson")
  expect syllabary_line(tab) == ["ᏏᏲ", "ᏥᏍᏚ", "ᏯᎳᎩ"]
}

test "a habit is for one writer, and can be tried at once" {
  tab = open_tab("/?view=writers")
  tab.type("A word to try", "aama")
  expect tab.texts(css(".syllable small")) == ["a", "a", "ma"]
  tab.click("Doubles long vowels")
  expect tab.texts(css(".syllable small")) == ["a", "ma"]
  tab.click("Joel")
  expect not tab.is_checked("Doubles long vowels") and tab.is_checked("Spells vowels as in English")
}

test "a half-typed mapping is refused, and doesn't move to another writer" {
  tab = open_tab("/?view=writers")
  tab.type("They write", "x")
  tab.click("Add")
  expect tab.has_text(css("form .alert"), "Type what the letters stand for")
  expect tab.count(css(".mappings li")) == 4
  tab.click("Joel")
  expect tab.value("They write") == ""
}

test "writers are added, renamed and removed, unless they have lessons" {
  tab = open_tab("/?view=writers")
  expect tab.is_disabled("Remove")
  add_writer(tab, "Ruth")
  rename_writer(tab, "Joel")
  expect tab.is_visible("There's already a writer with that name.")
  tab.type("Name", "Ruthie")
  tab.click("Save")
  expect tab.texts(css("[role=tab]")) == ["Mara", "Joel", "Ruthie"]

  tab.click("Remove")
  tab.click("Remove writer")
  expect tab.texts(css("[role=tab]")) == ["Mara", "Joel"]
}

const english_vowels = "Spells vowels as in English"

fn mappings_shown(tab: BrowserTab) -> List<Text> { tab.texts(css(".mappings span")) }

test "a habit asks before it replaces mappings, and names each one" {
  tab = open_tab("/")
  add_writer(tab, "Ruth")
  tab.click("Doubles long vowels")
  tab.type("A word to try", "geesdi")
  tab.click(english_vowels)
  expect tab.has_text(css("dialog"), "ee → e would become ee → i. oo → o would become oo → u.")
  tab.click("Cancel")
  expect mappings_shown(tab) == ["aa → a", "ee → e", "ii → i", "oo → o", "uu → u", "vv → v"]
  expect tab.texts(css(".syllable [lang=chr]")).join("") == "ᎨᏍᏗ"
  expect not tab.is_checked(english_vowels) and tab.is_checked("Doubles long vowels")

  tab.click(english_vowels)
  tab.click("Replace")
  expect tab.texts(css(".syllable [lang=chr]")).join("") == "ᎩᏍᏗ" and tab.is_checked(english_vowels)

  tab.click(english_vowels)
  expect mappings_shown(tab) == ["aa → a", "ii → i", "uu → u", "vv → v"]
}

test "a habit asks about a typed mapping only if that has other sounds" {
  tab = open_tab("/")
  add_writer(tab, "Ruth")
  add_mapping(tab, "j", "ts")
  tab.click("Writes j or ch for ts")
  expect tab.count(css("dialog")) == 0 and tab.is_checked("Writes j or ch for ts")

  add_mapping(tab, "t", "d or t")
  add_mapping(tab, "k", "k")
  tab.click("Mixes t with d, and k with g")
  expect tab.texts(css("dialog p")) == ["k → k would become k → k or g."]
}

test "a mapping that's added in another tab while the question is open is asked about too" {
  first = open_tab("/?view=writers")
  add_mapping(first, "ee", "e")
  first.click(english_vowels)
  second = open_tab("/?view=writers")
  add_mapping(second, "ay", "ai")
  first.click("Replace")
  expect first.texts(css("dialog p"))
    == ["ee → e would become ee → i. ay → ai would become ay → e."]
  expect mappings_shown(second)[4..] == ["ee → e", "ay → ai"]

  first.click("Replace")
  expect first.count(css("dialog")) == 0 and second.is_checked(english_vowels)
}
