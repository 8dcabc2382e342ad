// Straight and curly apostrophes are one sign, wherever the page compares words or their English.
import test_tabs { becomes_true, css }
import ./backup_steps { backup_of, counts, has_nothing_to_join, offer_to_join, warning_for }
import ./old_notebooks {
  four_shapes, old_answer, old_notebook, opened_from, saved_as, with_withdrawal,
}
import ./steps {
  approve, approve_on, approved, cells, enter_spelling, new_lesson, questions, start_lesson,
  syllabary_line, withdraw, word_list,
}

with test_tabs

test "she's asked once for all four shapes, and each is still shown and copied as it was typed" {
  set_time_limit(2m)
  tab = new_lesson(four_shapes)
  expect questions(tab) == ["a'ta", "ᎠᏔ", "ᎠᏓ"]
  tab.click("Elder's sheet")
  tab.click("Approve ᎠᏓ for a'ta")
  expect word_list(tab) == "ᎠᏓ | a-da | a'ta | wood | Mara | 2027-03-01"
  tab.type(css("input[type=search]"), "stone")
  expect becomes_true(2s, () => tab.count(css("tbody .spelling")) == 0)
  tab.type(css("input[type=search]"), "aʼta")
  expect becomes_true(2s, () => tab.count(css("tbody .spelling")) == 1)

  tab.click("Lesson")
  tab.reload()
  tab.click("Notes and spellings")
  expect approved(tab) == ["ᎠᏓ", "ᎠᏓ", "ᎠᏓ,", "ᎠᏓ"] and tab.value("Notes") == four_shapes
  tab.click("Handout")
  expect tab.texts(css(".pronunciation")) == ["a'ta", "a’ta", "A‘ta,", "aʼta"]
  tab.click("Copy all three lines")
  expect tab.copied() == "ᎠᏓ\na'ta\nwood\n\nᎠᏓ\na’ta\nwood\n\nᎠᏓ,\nA‘ta,\nwood\n\nᎠᏓ\naʼta\nwood"
}

test "her answer is corrected and withdrawn at any shape" {
  set_time_limit(2m)
  tab = new_lesson(four_shapes)
  approve(tab, "a'ta", "ᎠᏓ")
  approve(tab, "a’ta", "ᎠᏔ")
  expect approved(tab) == ["ᎠᏔ", "ᎠᏔ", "ᎠᏔ,", "ᎠᏔ"]
  expect word_list(tab) == "ᎠᏔ | a-ta | a’ta | wood | Mara | 2027-03-01"

  tab.click("Lesson")
  withdraw(tab, "aʼta")
  expect syllabary_line(tab) == ["[?]", "[?]", "[?],", "[?]"]
  expect questions(tab) == ["a'ta", "ᎠᏔ", "ᎠᏓ"] and word_list(tab) == ""
}

test "a word with no apostrophe, another sign, another tone or another writer is still another" {
  tab = new_lesson("a'ta\nata\naʔta\na-ta\ná'ta")
  approve(tab, "a'ta", "ᎠᏓ")
  expect syllabary_line(tab) == ["ᎠᏓ", "[?]", "[?]", "[?]", "[?]"]
  expect questions(tab).join(" ") == "ata ᎠᏓ ᎠᏔ aʔta ᎠᏓ ᎠᏔ a-ta ᎠᏓ ᎠᏔ á'ta ᎠᏓ ᎠᏔ"

  start_lesson(tab, "Joel", "a’ta")
  expect syllabary_line(tab) == ["[?]"] and questions(tab) == ["a’ta", "ᎠᏓ", "ᎠᏔ"]
}

test "English is the same with any apostrophe, and keeps the one that was typed" {
  notes = "ata = it's wood\nata = it’s wood"
  tab = new_lesson(notes)
  expect questions(tab) == ["ata", "ᎠᏔ", "ᎠᏓ"]
  approve_on(tab, 5, "it's wood", "ᎠᏓ", is_kept: true)
  expect approved(tab) == ["ᎠᏓ", "ᎠᏓ"] and tab.count(css(".doubt")) == 0

  tab.type("Notes", "{notes}\nata = girl")
  expect syllabary_line(tab) == ["ᎠᏓ", "ᎠᏓ", "[?]"] and tab.count(css(".doubt")) == 0
  tab.click("Handout")
  expect tab.texts(css(".english")) == ["it's wood", "it’s wood", "girl"]
  tab.click("Copy all three lines")
  expect tab.copied() == "ᎠᏓ\nata\nit's wood\n\nᎠᏓ\nata\nit’s wood\n\n[?]\nata\ngirl"
}

test "a backup's answer at another shape is the same one, and its withdrawal is remembered" {
  set_time_limit(2m)
  (here, other) = (new_lesson(four_shapes), new_lesson(four_shapes, "laptop"))
  approve_on(here, 5, "a'ta", "ᎠᏓ")
  approve_on(other, 5, "a’ta", "ᎠᏓ")
  backup = backup_of(other)
  expect has_nothing_to_join(here, backup)
  expect warning_for(here, backup).contains("None of the elder's answers will be lost.")

  here.click("Lesson")
  withdraw(here, "a'ta")
  offer_to_join(here, backup)
  expect cells(here, "main")
    == "ᎠᏓ | a’ta | “wood”, and any other meaning | Mara | 2027-01-05 | She withdrew this spelling here."
  expect not here.is_checked("Add ᎠᏓ for Mara's a’ta")
}

test "in a join, two shapes' spellings disagree, but their lessons are still two" {
  (here, other) = (new_lesson("a'ta = wood"), new_lesson("a’ta = wood", "laptop"))
  approve(here, "wood", "ᎠᏓ")
  approve(other, "wood", "ᎠᏔ")
  offer_to_join(here, backup_of(other))
  expect counts(here)
    == "Disagreements: 1, New writers: 0, New lessons: 1, New answers: 0, Changed answers: 0"
}

test "an answer that was saved at a curly apostrophe is found, in the notebook and in its backup" {
  set_time_limit(2m)
  saved = old_notebook(four_shapes, [old_answer("a’ta", "wood", "ᎠᏓ", 5)])
  tab = if each(true, false) { saved_as(saved) } else { opened_from(saved) }
  expect approved(tab) == ["ᎠᏓ", "ᎠᏓ", "ᎠᏓ,", "ᎠᏓ"]
  expect word_list(tab) == "ᎠᏓ | a-da | a’ta | wood | Mara | 2027-01-05"
  expect has_nothing_to_join(tab, saved)
  expect warning_for(tab, saved).contains("None of the elder's answers will be lost.")

  tab.click("Lesson")
  withdraw(tab, "aʼta")
  tab.reload()
  expect approved(tab).is_empty() and word_list(tab) == ""
}

test "a withdrawal that was saved at a curly apostrophe is still remembered" {
  tab = saved_as(with_withdrawal(old_notebook(four_shapes, []), "a’ta", "ᎠᏓ"))
  shape = each("a'ta", "a’ta")
  offer_to_join(tab, old_notebook(four_shapes, [old_answer(shape, "wood", "ᎠᏓ", 5)]))
  expect tab.is_visible("She withdrew this spelling here.")
  expect not tab.is_checked("Add ᎠᏓ for Mara's {shape}")
}

test "a spelling that she was asked for twice is one answer, with the English of both" {
  given = [old_answer("a'ta", "wood", "ᎠᏓ", 7), old_answer("a’ta", "Wood", "ᎠᏓ", 5)]
  tab = saved_as(old_notebook("aʼta = girl", given + [old_answer("a‘ta", "fire", "ᎠᏓ", 6)]))
  expect word_list(tab) == "ᎠᏓ | a-da | a’ta | Wood | Mara | 2027-01-07"

  tab.click("ᎠᏓ")
  enter_spelling(tab, "ᎠᏔ")
  expect tab.has_text(css(".clash"), "She approved ᎠᏓ for “fire”.")
}
