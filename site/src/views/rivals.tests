// An old notebook may have two rivals of hers for what is now one word, which are its rivals.
// unjoined.tests has more on how a join treats them.
import test_tabs { BrowserTab, css, open_tab }
import ./backup_steps { has_nothing_to_join, offer_to_join, warning_for }
import ./old_notebooks { four_shapes, old_answer, old_notebook, opened_from, saved_as, wood_rivals }
import ./steps {
  approve, approved, cells, enter_spelling, listed_spellings, pick, questions, withdraw,
  withdraw_from_list, word_list,
}

with test_tabs

const both_rows =
  "ᎠᏓ | a-da | a'ta | wood | Mara | 2027-01-05 | ᎠᏔ | a-ta | a’ta | wood | Mara | 2027-01-07"

test "two rivals each stand where she gave it, and are pointed out" {
  set_time_limit(2m)
  saved = old_notebook(four_shapes, wood_rivals)
  tab = if each(true, false) { saved_as(saved) } else { opened_from(saved) }
  tab.type("Notes", "{four_shapes}\na’ta agiha = I have wood")
  tab.reload()
  expect approved(tab) == ["ᎠᏓ", "ᎠᏔ", "ᎠᏓ,", "ᎠᏓ", "ᎠᏔ"] and questions(tab).is_empty()
  (ta, da) = ("She also approved ᎠᏔ for “a’ta”", "She also approved ᎠᏓ for “a'ta”")
  expect tab.texts(css(".doubt")).map(it => Text(it.cut(',').0)) == [ta, da, ta, ta, da]
  expect word_list(tab) == both_rows
}

test "once one of two rivals is withdrawn or corrected to the other, the word has one answer" {
  set_time_limit(2m)
  tab = saved_as(old_notebook(four_shapes, wood_rivals))
  (wrong, right) = each(("a'ta", "ᎠᏔ"), ("a’ta", "ᎠᏓ"))
  if each(true, false) { withdraw(tab, wrong) } else { approve(tab, wrong, right) }
  expect approved(tab) == [right, right, "{right},", right] and tab.count(css(".doubt")) == 0
  expect listed_spellings(tab) == [right]
}

test "a third spelling replaces only the one that's selected" {
  tab = saved_as(old_notebook(four_shapes, wood_rivals))
  tab.click("Word list")
  tab.click("ᎠᏔ")
  enter_spelling(tab, "ᎠᏕ")
  expect listed_spellings(tab) == ["ᎠᏓ", "ᎠᏕ"]
  expect approved(tab) == ["ᎠᏓ", "ᎠᏕ", "ᎠᏓ,", "ᎠᏓ"]
}

test "spellings that she gave for different English follow their English to any shape" {
  given = [old_answer("a'ta", "wood", "ᎠᏓ", 5), old_answer("a’ta", "girl", "ᎠᏔ", 7)]
  tab = saved_as(old_notebook("a'ta = wood\na’ta = girl\na’ta = wood\na'ta = girl", given))
  expect approved(tab) == ["ᎠᏓ", "ᎠᏔ", "ᎠᏓ", "ᎠᏔ"] and tab.count(css(".doubt")) == 0
}

test "two tabs settle two rivals, and the one that she gave last is left" {
  first = saved_as(old_notebook(four_shapes, wood_rivals))
  second = open_tab("/")
  pick(second, "a’ta")
  withdraw(first, "a'ta")
  enter_spelling(second, "ᎠᏕ")
  expect approved(first) == ["ᎠᏕ", "ᎠᏕ", "ᎠᏕ,", "ᎠᏕ"]
}

test "two tabs that withdraw the same one of two rivals leave the other" {
  first = saved_as(old_notebook(four_shapes, wood_rivals))
  second = open_tab("/")
  pick(second, "a'ta")
  second.click("Withdraw her answer")
  withdraw(first, "a'ta")
  second.click("Withdraw")
  expect approved(first) == ["ᎠᏔ", "ᎠᏔ", "ᎠᏔ,", "ᎠᏔ"]
}

test "a backup's warning counts just the one of two rivals that it lacks" {
  set_time_limit(2m)
  both = old_notebook(four_shapes, wood_rivals)
  just_one = old_notebook(four_shapes, [wood_rivals[each(0, 1)]])
  expect warning_for(saved_as(both), just_one).contains(". 1 of the elder's answers here will be")
  expect warning_for(saved_as(just_one), both).contains("None of the elder's answers will be lost.")
}

test "a backup's two rivals both come to a notebook that has neither, and only once" {
  tab = saved_as(old_notebook(four_shapes, []))
  offer_to_join(tab, old_notebook(four_shapes, wood_rivals))
  tab.click("Join")
  expect word_list(tab) == both_rows
  expect has_nothing_to_join(tab, old_notebook(four_shapes, wood_rivals.reversed()))
}

test "a backup's second rival for a word that's answered here is shown, and doesn't come" {
  set_time_limit(2m)
  tab = saved_as(old_notebook(four_shapes, [old_answer("a'ta", "wood", "ᎠᏓ", 5)]))
  offer_to_join(tab, old_notebook(four_shapes, wood_rivals))
  expect cells(tab, "main") == "" and tab.texts(css(".theirs .spelling")) == ["ᎠᏓ", "ᎠᏔ"]
  tab.click("Join")
  tab.click("Lesson")
  expect approved(tab) == ["ᎠᏓ", "ᎠᏓ", "ᎠᏓ,", "ᎠᏓ"]
}

test "an old backup doesn't bring back unasked the one of two rivals that was withdrawn" {
  set_time_limit(2m)
  saved = old_notebook(four_shapes, wood_rivals)
  tab = saved_as(saved)
  (wrong, right) = each(("a'ta", "ᎠᏔ"), ("a’ta", "ᎠᏓ"))
  withdraw(tab, wrong)
  offer_to_join(tab, saved)
  expect tab.is_visible("She withdrew this spelling here.")
  tab.click("Join")
  expect listed_spellings(tab) == [right]
}

test "three rivals each stand where she gave them, and two still do once the first is withdrawn" {
  set_time_limit(2m)
  notes = "a'ta = wood\na’ta = wood\naʼta = wood"
  tab = saved_as(old_notebook(notes, wood_rivals + [old_answer("aʼta", "wood", "ᎠᏕ", 8)]))
  expect approved(tab) == ["ᎠᏓ", "ᎠᏔ", "ᎠᏕ"]
  expect also_approved(tab) == ["ᎠᏕ", "ᎠᏔ", "ᎠᏓ", "ᎠᏕ", "ᎠᏓ", "ᎠᏔ"]
  just_one = old_notebook(notes, [wood_rivals[0]])
  expect warning_for(tab, just_one).contains(". 2 of the elder's answers here will be lost.")

  withdraw_from_list(tab, "ᎠᏓ")
  tab.reload()
  tab.type("Notes", "a’ta = wood\naʼta = wood")
  expect approved(tab) == ["ᎠᏔ", "ᎠᏕ"] and also_approved(tab) == ["ᎠᏕ", "ᎠᏔ"]
  expect listed_spellings(tab) == ["ᎠᏔ", "ᎠᏕ"]
}

// The spelling that each note points out.
fn also_approved(tab: BrowserTab) -> List<Text> {
  tab.texts(css(".doubt")).map(it => Text(it.replace("She also approved ", "").cut(' ').0))
}
