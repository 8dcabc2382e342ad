import json
import ./chart
import ./helpers { answer, ata }
import ./mappings
import ./sample
import ./word_list

fn add(edit book: Notebook, writer_id: Int, title: Str, notes: Str) {
  expect book.add_lesson(title, writer_id, notes) is not none
}

fn join(edit here: Notebook, backup: Notebook, choices: Choices = Choices {}) {
  expect here.join(backup, Preview(here, backup), choices)
}

fn lessons(book: Notebook) -> List<Text> {
  book.lessons.map((_, it) => "{book.writers[it.writer_id].name}: {it.title}: {it.notes}")
}

fn rows(book: Notebook) -> List<Text> {
  word_list.entries(book).map(it => "{it.writer}: {it.written} {it.spelling}")
}

fn book_of(name: Str) -> Notebook {
  var book = Notebook()
  id = book.add_writer(name)
  add(edit book, id, "Fruit", "svgta = apple")
  expect book.approve(answer(id, "svgta", "ᏒᎦᏔ"))
  book
}

test "writers go by their names, and not by their ids" {
  var here = book_of("Ann"), backup = book_of("Ben")
  ann = backup.add_writer("ANN")
  _ = backup.add_writer("Idle")
  add(edit backup, ann, "Renamed", "svgta = apple")
  add(edit backup, ann, "Water", "ama")
  expect backup.approve(answer(ann, "ama", "ᎠᎹ"))
  expect Preview(here, backup).new_writers(Choices {}).map(it => it.name) == ["Ben"]

  join(edit here, backup)
  expect here.writers.map((_, it) => it.name) == ["Ann", "Ben"]
  expect lessons(here)
    == ["Ann: Fruit: svgta = apple", "Ben: Fruit: svgta = apple", "Ann: Water: ama"]
  expect rows(here) == ["Ann: ama ᎠᎹ", "Ann: svgta ᏒᎦᏔ", "Ben: svgta ᏒᎦᏔ"]
  expect Preview(here, backup).is_empty()
}

test "a new writer comes just if a lesson or an answer does" {
  var here = Notebook(), choices = Choices {}
  backup = book_of("Ben")
  shown = Preview(here, backup)
  (has_lesson, has_answer) = (each(false, true), each(false, true))
  choices.lesson_ticks[shown.shares[0].lessons[0].id] = has_lesson
  choices.answers.ticks[shown.shares[0].answers.additions.values()[0]] = has_answer
  join(edit here, backup, choices)
  expect here.lessons.is_empty() != has_lesson and rows(here).is_empty() != has_answer
  expect here.writers.is_empty() != (has_lesson or has_answer)
  expect shown.new_writers(choices).size == here.writers.size
}

// Each lesson has notes of its own, so all of the backup's are new.
fn titles_after(own: [Text], offered: [Text], unticked: Int? = none) -> List<Text> {
  var here = Notebook(), backup = Notebook(), choices = Choices {}
  (mara, other) = (here.add_writer("Mara"), backup.add_writer("Mara"))
  for title in own { add(edit here, mara, title, "ama") }
  for at, title in offered { add(edit backup, other, title, "ama {at}") }
  if unticked is some(at) { choices.lesson_ticks[backup.lessons.keys()[at]] = false }
  join(edit here, backup, choices)
  here.lessons.map((_, it) => it.title)[own.size..].list()
}

test "a title that the writer has already takes the next free number" {
  expect titles_after(["A", "A (3)"], ["A", "A", "B", "B"]) == ["A (2)", "A (4)", "B", "B (2)"]
  expect titles_after(["A"], ["A", "A"], unticked: 0) == ["A (2)"]
  expect titles_after(["A"], ["A", "A (2)"]) == ["A (3)", "A (2)"]
  expect titles_after(["A (2)"], ["A", "A (2)"]) == ["A", "A (2) (2)"]
  expect titles_after([], [""]) == [""] and titles_after([""], [""]) == ["Untitled lesson (2)"]
}

test "a lesson is new if its notes differ at all" {
  var backup = book_of("Ann")
  notes = each("svgta = apple\n", "Svgta = apple", "svgta  = apple", "")
  add(edit backup, 1, "Fruit", notes)
  var here = book_of("Ann")
  join(edit here, backup)
  expect lessons(here) == ["Ann: Fruit: svgta = apple", "Ann: Fruit (2): {notes}"]
}

test "a join is refused while a disagreement is open, or if what was shown has changed" {
  var here = book_of("Ann"), backup = book_of("Ann")
  add(edit backup, 1, "Wood", "ata")
  expect backup.approve(ata("ᎠᏔ for wood on 7"))
  shown = Preview(here, backup)
  match each(0..3) {
    0 => add(edit here, 1, "Wood", "ama")
    1 => add(edit here, 1, "Trees", "ata")
    else => expect here.approve(ata("ᎠᏓ for wood on 5"))
  }

  before = copy here
  expect not here.join(backup, shown, Choices {}) and here == before
  expect here.join(backup, Preview(here, backup), Choices {}) == (rows(before).size == 1)
}

test "a change that the preview doesn't show is kept, and doesn't stop the join" {
  var here = book_of("Ann")
  shown = Preview(here, book_of("Ben"))
  add(edit here, here.add_writer("Cy"), "Fruit", "ama")
  expect here.approve(ata("ᎠᏓ for wood on 5")) and here.join(book_of("Ben"), shown, Choices {})
  expect rows(here) == ["Ann: ata ᎠᏓ", "Ann: svgta ᏒᎦᏔ", "Ben: svgta ᏒᎦᏔ"]
    and here.lessons.size == 3
}

test "two writers with one name in a backup both keep their answers" {
  var here = book_of("Ann"), backup = book_of("Ann")
  expect backup.approve(answer(backup.add_writer("ann"), "svgta", "ᏒᎩᏔ"))
  expect Preview(backup, backup).is_empty()
  join(edit here, backup)
  expect rows(here) == ["Ann: svgta ᏒᎦᏔ", "ann: svgta ᏒᎩᏔ"] and Preview(here, backup).is_empty()
  expect json.try_decode<Notebook>(json.encode(here)) == here
}

fn set_mapping(edit book: Notebook, written: Str, sounds: Str) {
  mapping = mappings.read_mapping(written, sounds)
  book.change_writer(1, it => it.set_mapping(mapping))
}

fn set_sounds(edit book: Notebook, glyph: Str, sounds: List<Text>) {
  character = chart.character(glyph) else panic("it's in the chart")
  book.change_chart(it => it.set_sounds(character, sounds))
}

test "mappings and a chart that are only in another order have nothing to join" {
  var backup = sample.notebook()
  set_mapping(edit backup, "t", "d or t")
  backup.change_writer(1, it => it.mappings.reverse())
  set_sounds(edit backup, "Ꮩ", ["to", "do"])
  expect backup != sample.notebook() and Preview(sample.notebook(), backup).is_empty()
}

test "a writer's mappings are one disagreement and the chart another, and each is taken whole" {
  var here = sample.notebook(), backup = sample.notebook()
  backup.change_writer(1, it => it.remove_mapping("t"))
  set_mapping(edit backup, "x", "s")
  set_mapping(edit backup, "k", "k")
  set_sounds(edit backup, "Ꮭ", ["tla", "hla"])
  set_sounds(edit here, "Ꮐ", [])
  shown = Preview(here, backup)
  sets = shown.differing_sets()
  expect sets.map(set => set.all.map(it => "{it.ours} / {it.theirs}").join("; ")) == [
    "Ꮐ is not used / Ꮐ is nah; Ꮭ is tla / Ꮭ is hla or tla",
    "k → k or g / k → k; t → t or d / no mapping for t; no mapping for x / x → s",
  ]

  before = copy here
  var choices = Choices {}
  choices.sets[sets[0]] = each(Side.ours, Side.theirs)
  expect not here.join(backup, shown, choices)
  choices.sets[sets[1]] = each(Side.ours, Side.theirs)
  expect here.join(backup, shown, choices)
  expect here.chart == if choices.side(sets[0]) == :ours { before.chart } else { backup.chart }
  expect here.writers
    == if choices.side(sets[1]) == :ours { before.writers } else { backup.writers }
}
