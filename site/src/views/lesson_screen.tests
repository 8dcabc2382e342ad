import test_tabs { css, open_tab }
import ./steps { approve, syllabary_line }

with test_tabs

test "each lesson is read by its own writer's habits" {
  tab = open_tab("/")
  tab.click("Switch lesson")
  tab.click("In the woods (sample) · Joel")
  tab.reload()
  expect syllabary_line(tab) == ["ᏲᎾ", "ᏥᏍᏚ", "ᏌᎶᎵ", "[?]", "ᏩᏯ", "ᏥᎪᏩᏘᎭ.", "[?]", "ᎠᏆᏚᎵ."]

  tab.type("Notes", "joo-lah = fox")
  expect syllabary_line(tab) == ["ᏧᎳ"]
  tab.type("Written by", "Mara")
  expect syllabary_line(tab) == ["[?]"]
}

test "her answer carries into a later lesson, and outlasts the one that it came from" {
  tab = open_tab("/")
  approve(tab, "coffee", "ᎧᏫ")
  tab.click("Delete this lesson")
  tab.click("Delete")
  expect tab.texts(css("h1")) == ["In the woods (sample)"]

  tab.click("New lesson")
  tab.type("Lesson title", "Breakfast")
  tab.type("Whose notes are they?", "Mara")
  tab.click("Start")
  expect tab.texts(css("h1")) == ["Breakfast"] and tab.is_focused("Notes")
  tab.type("Notes", "ka:wi aquaduli = I want coffee")
  expect syllabary_line(tab) == ["ᎧᏫ", "ᎠᏆᏚᎵ"]
}

test "a new writer needs a name of their own" {
  tab = open_tab("/")
  tab.click("New lesson")
  tab.click("Start")
  expect tab.is_visible("Type the writer's name.")
  tab.type("Writer's name", " mara ")
  tab.click("Start")
  expect tab.is_visible("There's already a writer with that name.")

  tab.type("Writer's name", "Ruth")
  tab.click("Start")
  expect tab.texts(css("h1")) == ["Untitled lesson"]
  tab.type("Title", "Rain")
  tab.type("Notes", "ata jalagi")
  expect tab.texts(css("h1")) == ["Rain"] and syllabary_line(tab) == ["ᎠᏔ", "[?]"]
}

test "a lesson can be started when there are none" {
  tab = open_tab("/")
  for _ in 0..2 {
    tab.click("Delete this lesson")
    tab.click("Delete")
  }

  expect tab.is_visible("No lessons yet")
  tab.click("New lesson")
  tab.type("Writer's name", "Ruth")
  tab.click("Start")
  expect tab.texts(css("h1")) == ["Untitled lesson"] and tab.count(css("dialog")) == 0
}

test "giving a lesson to another writer doesn't let a rule replace her spelling" {
  tab = open_tab("/")
  tab.type("Notes", "osiyo = hello")
  approve(tab, "hello", "ᏏᏲ")
  tab.type("Written by", "Joel")
  expect syllabary_line(tab) == ["[?]"]
  tab.type("Written by", "Mara")
  expect syllabary_line(tab) == ["ᏏᏲ"]
}
