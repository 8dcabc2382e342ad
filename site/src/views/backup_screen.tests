import test_tabs { BrowserTab, css, open_tab }
import ./backup_steps { backup_of, offer_to_open, open_backup, warning_for }
import ./steps {
  add_writer, approve, approved, new_lesson, open_with, pick, start_lesson, syllabary_line,
  writer_names,
}

with test_tabs

test "a backup moves everything to another computer, after saying what would be lost" {
  first = open_with("kawi jaduli = coffee | you want")
  approve(first, "coffee", "ᎧᏫ")
  first.click("Switch lesson")
  first.click("In the woods (sample) · Joel")
  first.click("Delete this lesson")
  first.click("Delete")
  backup = backup_of(first)

  second = open_tab("/", browser: "laptop")
  approve(second, "Svgta", "ᏒᎦᏔ")
  approve(second, "firewood", "ᎠᏓ")
  second.click("Backup")
  second.add_file("backup.json", "application/json", backup)
  second.drop_files(css("#open"), ["backup.json"])
  expect second.has_text(
    css("dialog"),
    "It has 1 lesson and 1 approved word. 2 of the elder's answers here will be lost.",
  )
  second.click("Cancel")
  second.click("Lesson")
  expect approved(second) == ["ᏒᎦᏔ", "ᎠᏓ"]

  open_backup(second, backup)
  second.reload()
  expect syllabary_line(second) == ["ᎧᏫ", "ᏣᏚᎵ"]
}

// Adds these writers to the sample, and gives the last of them an answer.
fn computer_with(names: [Text], browser: Str) -> BrowserTab {
  tab = open_tab("/", browser: browser)
  for name in names { add_writer(tab, name) }
  tab.click("Lesson")
  start_lesson(tab, names[names.size - 1], "svgta")
  approve(tab, "svgta", "ᏒᎦᏔ")
  tab
}

test "the same answer under another computer's other writer doesn't keep hers" {
  here = computer_with(["Ann"], "desk")
  offer_to_open(here, backup_of(computer_with(["Ben"], "laptop")))
  expect here.has_text(css("dialog"), "word. 1 of the elder's answers here will be lost.")
}

test "a writer is the same on another computer if the name is, whenever they were added" {
  here = computer_with(["Ann"], "desk")
  offer_to_open(here, backup_of(computer_with(["Ben", "ann"], "laptop")))
  expect here.has_text(css("dialog"), "None of the elder's answers will be lost.")
  here.click("Replace")
  expect writer_names(here) == ["Mara", "Joel", "Ben", "ann"]
}

test "the warning counts a row once if the backup has it, but would print another spelling for it" {
  set_time_limit(2m)
  (here, other) = (new_lesson("ata = wood"), new_lesson("ata = girl", "laptop"))
  approve(here, "ata", "ᎠᏓ")
  approve(other, "ata", "ᎠᏓ")
  expect warning_for(here, backup_of(other)).contains("None of the elder's answers will be lost.")

  // The dialog starts out keeping an answer to its English, if she was asked about another.
  other.click("Lesson")
  other.type("Notes", "ata = wood")
  approve(other, "ata", "ᎠᏔ")
  expect warning_for(here, backup_of(other)).contains(". 1 of the elder's answers here will be")

  for tab in [here, other] {
    tab.click("Lesson")
    tab.type("Notes", "ata = firewood")
  }

  pick(here, "ata")
  here.click("Only where the English is “firewood”")
  here.click("She approves this")
  approve(other, "ata", "ᎠᏔ")
  expect warning_for(here, backup_of(other)).contains(". 1 of the elder's answers here will be")
  expect here.has_text(css("main"), "3 lessons and 1 approved word")
}

test "some other file changes nothing" {
  tab = open_tab("/?view=backup")
  tab.add_file("other.json", "application/json", "\{}".bytes)
  tab.drop_files(css("#open"), ["other.json"])
  expect tab.is_visible("That file isn't a backup from this page. Nothing was changed.")
  expect tab.has_text(css("main"), "2 lessons and 0 approved words")
}

test "an answer that's given in another tab while the question is open isn't lost unannounced" {
  first = open_with("svgta = apple")
  offer_to_open(first, backup_of(first))
  expect first.has_text(css("dialog"), "None of the elder's answers will be lost.")

  second = open_tab("/")
  approve(second, "svgta", "ᏒᎦᏔ")
  first.click("Replace")
  expect syllabary_line(second) == ["ᏒᎦᏔ"]
  expect first.has_text(css("dialog"), "1 of the elder's answers here will be lost.")

  first.click("Replace")
  expect syllabary_line(second) == ["[?]"]
}

test "a backup can be opened when what was saved can't be read" {
  tab = open_with("svgta = apple")
  approve(tab, "svgta", "ᏒᎦᏔ")
  backup = backup_of(tab)
  tab.store(:unsent, "notebook", "\{ broken")
  tab.reload()
  expect tab.has_text(css("main > .alert"), "couldn't be read")

  open_backup(tab, backup)
  tab.reload()
  expect syllabary_line(tab) == ["ᏒᎦᏔ"]
  tab.click("Download what was saved")
  expect tab.downloads().last()?.text() == "\{ broken"
}
