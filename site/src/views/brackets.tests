// A bracket at a word's end is part of the word if it pairs with one inside it.
import test_tabs { css }
import ./backup_steps { has_nothing_to_join, offer_to_join, warning_for }
import ./old_notebooks { old_answer, old_notebook, opened_from, saved_as, with_withdrawal }
import ./steps {
  approve, approved, enter_spelling, new_lesson, questions, rename_writer, start_lesson,
  syllabary_line, withdraw, word_list,
}

with test_tabs

const lines: List<(Text, Text, Text)> = [
  ("ᎣᏍᏓ", "osd(a)", "good"),
  ("(ᎣᏍᏓ),", "(osd(a)),", "good"),
  ("ᎠᏆᏚᎵ", "(a)gwadul(i)", "I want"),
  ("[?]", "osd[a]", "good"),
  ("(ᎣᏏᏲ)", "(osiyo)", "hello"),
]

test "she's asked about the whole word, and the handout has her spelling with no stray bracket" {
  set_time_limit(2m)
  tab = new_lesson(lines.map(it => "{it.1} = {it.2}").join("\n"))
  expect questions(tab) == ["osd(a)", "(a)gwadul(i)", "osd[a]"]
  tab.click("Elder's sheet")
  for (spelling, word, _) in [lines[0], lines[2]] {
    tab.click("Write a spelling for {word}")
    enter_spelling(tab, spelling)
  }

  tab.click("Handout")
  expect tab.texts(css(".syllabary")) == lines.map(it => it.0)
  expect tab.texts(css(".pronunciation")) == lines.map(it => it.1)
  tab.click("Copy all three lines")
  expect tab.copied() == lines.map(it => "{it.0}\n{it.1}\n{it.2}").join("\n\n")
  expect word_list(tab)
    == "ᎠᏆᏚᎵ | a-qua-du-li | (a)gwadul(i) | I want | Mara | 2027-03-01 | ᎣᏍᏓ | o-s-da | osd(a) | good | Mara | 2027-03-01"
}

fn with_old_answer() -> Text {
  old_notebook("osd(a) = good", [old_answer("osd(a)", "good", "ᎣᏍᏓ", 5, filed_as: "osd(a")])
}

test "an answer that was saved without its bracket is found, and shows the whole word" {
  set_time_limit(2m)
  saved = with_old_answer()
  tab = if each(true, false) { saved_as(saved) } else { opened_from(saved) }
  expect approved(tab) == ["ᎣᏍᏓ"]
  expect word_list(tab) == "ᎣᏍᏓ | o-s-da | osd(a) | good | Mara | 2027-01-05"
  expect has_nothing_to_join(tab, saved)
  expect warning_for(tab, saved).contains("None of the elder's answers will be lost.")

  tab.click("Lesson")
  start_lesson(tab, "Joel", "osd(a)")
  expect questions(tab) == ["osd(a)", "ᎣᏍᏓ"]
}

test "a withdrawal is remembered, even one that was saved without its bracket" {
  set_time_limit(2m)
  is_old = each(true, false)
  withdrawn = with_withdrawal(old_notebook("osd(a) = good", []), "osd(a", "ᎣᏍᏓ")
  tab = saved_as(if is_old { withdrawn } else { with_old_answer() })
  if not is_old { withdraw(tab, "good") }
  offer_to_join(tab, with_old_answer())
  expect tab.is_visible("She withdrew this spelling here.")
  expect not tab.is_checked("Add ᎣᏍᏓ for Mara's osd(a)")
}

test "a withdrawal that was saved with a curly apostrophe and no bracket follows a new name" {
  set_time_limit(2m)
  notes = "a't(a) = wood"
  tab = saved_as(with_withdrawal(old_notebook(notes, []), "a’t(a", "ᎠᏔ"))
  rename_writer(tab, "Mara W.")
  tab.reload()
  backup = old_notebook(notes, [old_answer("a't(a)", "wood", "ᎠᏔ", 5)])
  offer_to_join(tab, backup.replace(`"Mara"`, `"Mara W."`))
  expect tab.is_visible("New answers: 0 of 1 ticked")
  expect tab.is_visible("She withdrew this spelling here.")
  expect not tab.is_checked("Add ᎠᏔ for Mara W.'s a't(a)")
}

test "a bracketed word keeps her spelling in a numbered, quoted line, but only for its English" {
  set_time_limit(2m)
  tab = new_lesson("osd(a) = very good")
  approve(tab, "osd(a)", "ᎣᏍᏓ", is_kept: true)
  tab.type("Notes", "2.\t“Ama osd(a)!” – water | (Very  good.)\n3.\tosd(a) – very, good")
  expect syllabary_line(tab) == ["2.", "“ᎠᎹ", "ᎣᏍᏓ!”", "3.", "[?]"] and approved(tab) == ["ᎣᏍᏓ!”"]
  expect questions(tab) == ["osd(a)", "ᎣᏍᏓ"]
  tab.click("Handout")
  tab.click("Copy all three lines")
  expect tab.copied()
    == "2.\t“ᎠᎹ\tᎣᏍᏓ!”\n2.\t“Ama\tosd(a)!”\n\twater\t(Very  good.)\n\n3.\t[?]\n3.\tosd(a)\n\tvery, good"
}
