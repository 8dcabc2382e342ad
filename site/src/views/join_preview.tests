import test_tabs { BrowserTab, css, open_tab }
import ./backup_steps { backup_of, counts, has_nothing_to_join, offer_to_join }
import ./steps {
  add_mapping, add_writer, approve, approve_on, approved, cells, open_with, pick, spelled,
  start_lesson, syllabary_line, withdraw, word_list, writer_names,
}

with test_tabs

const new_answers = "[aria-label='New answers']"

fn computer_of(name: Str, notes: Str) -> BrowserTab {
  tab = open_tab("/", browser: name)
  add_writer(tab, name)
  if name == "Ben" { add_mapping(tab, "j", "ts") }
  tab.click("Lesson")
  start_lesson(tab, name, notes)
  tab.type("Title", "Words")
  tab
}

fn ann_and_ben() -> (BrowserTab, BrowserTab) {
  ann = computer_of("Ann", "svgta = apple")
  approve_on(ann, 4, "svgta", "ᏒᎦᏔ")
  ben = computer_of("Ben", "jisdu = rabbit\ndaksi = terrapin\nsvgta = apple")
  approve_on(ben, 5, "daksi", "ᏓᎦᏏ")
  (ann, ben)
}

test "another apprentice's lesson and answers are joined, and hers are sent back" {
  set_time_limit(2m)
  (ann, ben) = ann_and_ben()
  (bens, saved) = (backup_of(ben), ann.stored(:unsent, "notebook"))
  offer_to_join(ann, bens)
  expect counts(ann)
    == "Disagreements: 0, New writers: 1, New lessons: 1, New answers: 1, Changed answers: 0"
  expect ann.has_text(css("[aria-label='New writers']"), "j → ts") and ann.is_checked("Words · Ben")
  expect cells(ann, new_answers)
    == "ᏓᎦᏏ | daksi | “terrapin”, and any other meaning | Ben | 2027-01-05"
  ann.click("Cancel")
  expect ann.stored(:unsent, "notebook") == saved

  offer_to_join(ann, bens)
  ann.click("Join")
  ann.reload()
  expect ann.has_text(css("main"), "4 lessons and 2 approved words")
    and has_nothing_to_join(ann, bens)
  expect writer_names(ann) == ["Mara", "Joel", "Ann", "Ben"]
  ann.click("Lesson")
  ann.click("Switch lesson")
  ann.click("Words · Ben")
  expect syllabary_line(ann) == ["ᏥᏍᏚ", "ᏓᎦᏏ", "[?]"]
  expect approved(ann) == ["ᏓᎦᏏ"]
  pick(ann, "svgta")
  expect ann.has_text(css(".choices"), "ᏒᎦᏔ")
  ann.click("Cancel")

  approve_on(ann, 8, "svgta", "ᏒᎦᏔ")
  offer_to_join(ben, backup_of(ann))
  expect counts(ben)
    == "Disagreements: 0, New writers: 1, New lessons: 1, New answers: 2, Changed answers: 0"
  ben.click("Join")
  expect word_list(ben) == word_list(ann)
  expect word_list(ben)
    == [
      "ᏒᎦᏔ | sv-ga-ta | svgta | apple | Ann | 2027-01-04",
      "ᏒᎦᏔ | sv-ga-ta | svgta | apple | Ben | 2027-01-08",
      "ᏓᎦᏏ | da-ga-si | daksi | terrapin | Ben | 2027-01-05",
    ].join(" | ")
}

test "a new writer comes with an answer alone, but not with nothing" {
  (ann, ben) = ann_and_ben()
  offer_to_join(ann, backup_of(ben))
  ann.click("Words · Ben")
  is_ticked = each(true, false)
  if not is_ticked { ann.click("Add ᏓᎦᏏ for Ben's daksi") }
  expect ann.has_text(css("main"), "New lessons: 0 of 1 ticked")
  expect ann.is_visible("New writers: {Int(is_ticked)}")
  ann.click("Join")
  expect ann.has_text(css("main"), "3 lessons and {1 + Int(is_ticked)} approved word")
  expect writer_names(ann).has("Ben") == is_ticked
}

test "a renamed lesson is already here, and an edited one arrives beside the first" {
  set_time_limit(2m)
  (here, other) = (open_tab("/"), open_tab("/", browser: "laptop"))
  notes = here.value("Notes")
  other.type("Notes", "{notes}\ná:ma = salt")
  other.click("Switch lesson")
  other.click("In the woods (sample) · Joel")
  other.type("Title", "Woods")
  offer_to_join(here, backup_of(other))
  expect here.texts(css(".lesson label")) == ["At the table (sample) (2) · Mara"]
  here.click("Join")

  other.click("Lesson")
  other.click("Switch lesson")
  other.click("At the table (sample) · Mara")
  other.type("Notes", "{notes}\ná:ma = salt\nama = water")
  offer_to_join(here, backup_of(other))
  here.click("Join")
  here.click("Lesson")
  for (title, added) in [
    (" (3)", "\ná:ma = salt\nama = water"),
    (" (2)", "\ná:ma = salt"),
    ("", ""),
  ] {
    here.click("Switch lesson")
    expect here.is_visible("In the woods (sample) · Joel") and not here.is_visible("Woods · Joel")
    here.click("At the table (sample){title} · Mara")
    expect here.value("Notes") == "{notes}{added}"
  }
}

// Here, "ata = wood" has ᎠᏓ from the 5th. The other notebook's answer is from the 7th.
fn wood_and(english: Str, spelling: Str, is_kept: Bool) -> (BrowserTab, BrowserTab) {
  (here, other) = (open_with("ata = wood"), open_with("ata = {english}", "laptop"))
  approve_on(here, 5, "ata", "ᎠᏓ")
  approve_on(other, 7, "ata", spelling, is_kept)
  other.type("Notes", "ata = wood")
  (here, other)
}

test "another spelling that's kept to other English is a new answer" {
  (here, other) = wood_and("girl", "ᎠᏔ", true)
  offer_to_join(here, backup_of(other))
  expect cells(here, new_answers) == "ᎠᏔ | ata | only “girl” | Mara | 2027-01-07"
  here.click("Join")
  expect spelled(here, "ata = wood\nata = girl") == "ᎠᏓ ᎠᏔ"
}

test "a spelling that either notebook kept to its meaning ends up kept in both" {
  (here, other) = wood_and("wood", "ᎠᏓ", true)
  expect has_nothing_to_join(other, backup_of(here))
  offer_to_join(here, backup_of(other))
  expect counts(here)
    == "Disagreements: 0, New writers: 0, New lessons: 0, New answers: 0, Changed answers: 1"
  expect cells(here, "main")
    == "ᎠᏓ | ata | only “wood” | Mara | 2027-01-07 | Until now it's for “wood”, and any other meaning, from 2027-01-05."
  here.click("Join")
  for tab in [here, other] {
    expect word_list(tab) == "ᎠᏓ | a-da | ata | wood | Mara | 2027-01-07"
    expect spelled(tab, "ata = girl") == "[?]"
  }
}

test "the same spelling for other English is one answer, which is hers for both" {
  (here, other) = wood_and("firewood", "ᎠᏓ", false)
  offer_to_join(here, backup_of(other))
  here.click("Join")
  expect word_list(here) == "ᎠᏓ | a-da | ata | wood | Mara | 2027-01-07"
  here.click("Lesson")
  approve(here, "ata", "ᎠᏔ")
  expect here.has_text(css("dialog[role=alertdialog]"), "She approved ᎠᏓ for “firewood”.")
}

test "a spelling that was withdrawn here starts unticked, and says why" {
  tab = open_with("ata = wood\nsvgta = apple")
  approve_on(tab, 5, "ata", "ᎠᏔ")
  approve_on(tab, 5, "svgta", "ᏒᎦᏔ")
  backup = backup_of(tab)
  tab.click("Lesson")
  for word in ["ata", "svgta"] { withdraw(tab, word) }
  tab.reload()
  offer_to_join(tab, backup)
  expect tab.is_visible("New answers: 0 of 2 ticked")
  expect tab.count(css("td", text: "She withdrew this spelling here.")) == 2
  expect not tab.is_checked("Add ᎠᏔ for Mara's ata")
    and not tab.is_checked("Add ᏒᎦᏔ for Mara's svgta")
  tab.click("Add ᏒᎦᏔ for Mara's svgta")
  tab.click("Join")
  expect spelled(tab, "ata = wood\nsvgta = apple") == "[?] ᏒᎦᏔ"
}

test "a file that isn't a backup is refused, and changes nothing" {
  tab = open_with("ata")
  saved = tab.stored(:unsent, "notebook")
  offer_to_join(tab, each("\{}", "osiyo", "").bytes)
  expect tab.is_visible("That file isn't a backup from this page. Nothing was changed.")
  expect tab.is_visible("Join a backup") and tab.stored(:unsent, "notebook") == saved
}
