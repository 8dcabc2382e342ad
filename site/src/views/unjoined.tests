// A word that has answers in both notebooks, and rivals in either, isn't joined.
import test_tabs { BrowserTab, css }
import ./backup_steps { counts, has_nothing_to_join, offer_to_join }
import ./old_notebooks { old_answer, old_notebook, saved_as, wood_rivals }
import ./steps { approved, cells, listed_spellings, pick, start_lesson, word_list }

with test_tabs

const not_joined = "section[aria-label='Not joined']"

// Each word that isn't joined, and then each notebook's spellings with their English.
fn unjoined(tab: BrowserTab) -> List<Text> {
  tab.texts(css("{not_joined} :is(legend, strong, .spelling, .english)"))
}

fn join(tab: BrowserTab) {
  tab.click("Join")
  tab.click("Lesson")
}

test "a join leaves rivals as they are and shows them, and joins the word once they're settled" {
  set_time_limit(2m)
  notes = "a'ta = wood\na’ta = girl"
  rivals = [old_answer("a'ta", "wood", "ᎠᏓ", 5), old_answer("a’ta", "girl", "ᎠᏔ", 6)]
  tab = saved_as(old_notebook(notes, rivals))
  backup = old_notebook(notes, [
    old_answer("a’ta", "girl", "ᎠᏓ", 7), old_answer("kawi", "coffee", "ᎧᏫ", 7),
  ])
  offer_to_join(tab, backup)
  expect counts(tab)
    == "Disagreements: 0, Not joined: 1, New writers: 0, New lessons: 0, New answers: 1, Changed answers: 0"
  expect cells(tab, "main") == "ᎧᏫ | kawi | “coffee”, and any other meaning | Mara | 2027-01-07"
  expect unjoined(tab) == [
    "Mara's “a'ta”",
    "This notebook's",
    "ᎠᏓ",
    "“a'ta” for “wood”, and any other meaning",
    "ᎠᏔ",
    "“a’ta” for “girl”, and any other meaning",
    "The backup's",
    "ᎠᏓ",
    "“a’ta” for “girl”, and any other meaning",
  ]
  expect tab.has_text(css(not_joined), "won't be joined until its rivals are settled")
  expect tab.texts(css("{not_joined} .ours .warning")) == ["It has rivals to settle."]
  expect tab.count(css("{not_joined} .theirs .warning")) == 0

  join(tab)
  expect approved(tab) == ["ᎠᏓ", "ᎠᏔ"]
  expect listed_spellings(tab) == ["ᎠᏓ", "ᎠᏔ", "ᎧᏫ"]

  pick(tab, "girl")
  tab.click("Only where the English is “girl”")
  tab.click("She approves this")
  offer_to_join(tab, backup)
  expect tab.count(css(not_joined)) == 0
  expect tab.texts(css("legend, .spelling")) == ["Mara's “a’ta”, just for “girl”", "ᎠᏔ", "ᎠᏓ"]
}

const wood_twice = "a'ta = wood\na’ta = wood"

test "a backup's rivals don't come to a word that has an answer here" {
  set_time_limit(2m)
  tab = saved_as(old_notebook(wood_twice, [wood_rivals[0]]))
  offer_to_join(tab, old_notebook(wood_twice, each(wood_rivals, wood_rivals.reversed())))
  expect counts(tab)
    == "Disagreements: 0, Not joined: 1, New writers: 0, New lessons: 0, New answers: 0, Changed answers: 0"
  expect not tab.is_visible("This notebook already has all that the backup would bring.")
  expect tab.texts(css(".theirs .spelling, .theirs .warning"))
    == ["It has rivals to settle.", "ᎠᏓ", "ᎠᏔ"]
  join(tab)
  expect approved(tab) == ["ᎠᏔ", "ᎠᏔ"]
  expect word_list(tab) == "ᎠᏔ | a-ta | a’ta | wood | Mara | 2027-01-07"
}

test "the same rivals have nothing to join, whatever their dates, unless they've changed places" {
  set_time_limit(2m)
  saved = old_notebook(wood_twice, each(wood_rivals, wood_rivals.reversed()))
  tab = saved_as(saved)
  later = [old_answer("a’ta", "Wood", "ᎠᏔ", 8), old_answer("a'ta", "wood", "ᎠᏓ", 9)]
  swapped = [old_answer("a'ta", "wood", "ᎠᏔ", 7), old_answer("a’ta", "wood", "ᎠᏓ", 5)]
  expect has_nothing_to_join(tab, saved)
  expect has_nothing_to_join(tab, old_notebook(wood_twice, later))
  offer_to_join(tab, old_notebook(wood_twice, swapped))
  expect tab.texts(css("{not_joined} .spelling")) == ["ᎠᏓ", "ᎠᏔ", "ᎠᏔ", "ᎠᏓ"]
}

fn joels(spelling: Str) -> Text {
  old_answer("a'ta", "wood", spelling, 5).replace(`"writer_id":1`, `"writer_id":2`)
}

test "one writer's rivals don't hold back another's word" {
  set_time_limit(2m)
  tab = saved_as(old_notebook(wood_twice, wood_rivals + [joels("ᎠᏓ")]))
  offer_to_join(tab, old_notebook(wood_twice, [old_answer("a'ta", "wood", "ᎠᏕ", 8), joels("ᎠᏔ")]))
  expect counts(tab)
    == "Disagreements: 1, Not joined: 1, New writers: 0, New lessons: 0, New answers: 0, Changed answers: 0"
  expect tab.texts(css("legend")) == ["Joel's “a'ta”, for any meaning", "Mara's “a'ta”"]

  tab.click(css(".theirs input"))
  join(tab)
  expect approved(tab) == ["ᎠᏓ", "ᎠᏔ"]
  start_lesson(tab, "Joel", wood_twice)
  expect approved(tab) == ["ᎠᏔ", "ᎠᏔ"]
}
