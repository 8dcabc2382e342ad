import test_tabs { BrowserTab, css, open_tab }
import ./steps { approve, open_with, syllabary_line }

with test_tabs

fn set_sounds(tab: BrowserTab, character: Str, sounds: Str) {
  tab.click("Edit {character}")
  tab.type("Sounds", sounds)
  tab.click("Save")
}

test "an edited chart changes the suggestions, but never her spelling" {
  tab = open_with("gihli = dog\nama = water\nmali = Mary\nwado = thank you")
  approve(tab, "water", "ᎠᎹ")
  expect syllabary_line(tab) == ["[?]", "ᎠᎹ", "ᎹᎵ", "ᏩᏙ"]

  tab.click("Chart")
  set_sounds(tab, "Ꮯ tli", "tli, HLI")
  set_sounds(tab, "Ꮉ ma", "nothing")
  set_sounds(tab, "Ꮪ du", "du, do")
  expect tab.texts(css(".changed")) == ["Ꮉ not used", "Ꮪ du, do", "Ꮯ tli, hli"]
  tab.click("Lesson")
  expect syllabary_line(tab) == ["ᎩᏟ", "ᎠᎹ", "[?]", "[?]"]

  tab.click("Chart")
  tab.click("Undo 3 changes")
  tab.click("Use the usual chart")
  tab.back()
  expect syllabary_line(tab) == ["[?]", "ᎠᎹ", "ᎹᎵ", "ᏩᏙ"]
}

test "a sound that isn't plain letters is refused" {
  tab = open_tab("/?view=chart")
  set_sounds(tab, "Ꭰ a", "á")
  expect tab.has_text(css("dialog .alert"), "plain letters")
  tab.click("Cancel")
  expect tab.count(css(".changed")) == 0 and tab.count(css(".chart button")) == 86
}
