// What joining a backup would do. It holds only what the person is shown, so it stays the same
// while another tab changes something else.
import ./answers { Answers }
import ./comparison { Comparison, Findings, Side }
import ./differences { Differences }
import ./notebook { Lesson, Notebook }
import ./writers { Writer }

pub data Preview { chart: Differences?, shares: List<Share> }

// What the backup has for one of its writers, all under the backup's ids. `own_id` is the same
// writer's id here, and `name` is as this notebook has it, if it does.
pub data Share {
  writer: Writer,
  own_id: Int?,
  name: Text,
  mappings: Differences?,
  lessons: List<Lesson>,
  titles_in_the_way: List<Text>,
  answers: Findings,
}

pub data Choices {
  answers: comparison.Choices = comparison.Choices {},
  lesson_ticks: Map<Int, Bool> = Map(),
  sets: Map<Differences, Side> = Map(),
}

pub fn Choices.is_ticked(self, lesson: Lesson) -> Bool { @lesson_ticks.get(lesson.id) else true }

pub fn Choices.side(self, found: read Differences?) -> Side? { try @sets.get(try found) }

pub fn Preview.new(here: Notebook, backup: Notebook) -> Preview {
  shares = pair_writers(here, backup).map((id, own_id) => {
    Share(here, own_id, backup, id, compare_answers(here, own_id, backup, id).findings)
  })

  Preview {
    chart: differences.of_charts(here.chart, backup.chart),
    shares: shares.filter(it => not it.is_empty()),
  }
}

pub fn Preview.is_empty(self) -> Bool { @chart is none and @shares.is_empty() }

// The chart and the writers' mappings, where they differ.
pub fn Preview.differing_sets(self) -> List<Differences> {
  of_writers = @shares.filter_map(it => it.mappings)
  if @chart is some(found) { [found] + of_writers } else { of_writers }
}

// How many disagreements still need a choice.
pub fn Preview.open_count(self, choices: Choices) -> Int {
  @differing_sets().count(it => choices.side(it) is none)
    + @shares.sum(it => it.answers.open_disagreements(choices.answers).size)
}

pub fn Preview.new_writers(self, choices: Choices) -> List<Writer> {
  @shares.filter(it => it.own_id is none and it.brings_something(choices)).map(it => it.writer)
}

// Gives each of the backup's writers the id of the writer here with that name, if there is one.
// Namesakes within a notebook pair off in order, since making them one could lose an answer unseen.
pub fn pair_writers(here: Notebook, backup: Notebook) -> Map<Int, Int?> {
  var pairs = Map<Int, Int?>(), unpaired = here.writers.values()
  for id, writer in backup.writers {
    own_id = unpaired.first_where(it => writers.is_same_name(it.name, writer.name))?.id
    unpaired.retain(it => it.id != own_id)
    pairs[id] = own_id
  }

  pairs
}

pub fn compare_answers(here: Notebook, own_id: Int?, backup: Notebook, id: Int) -> Comparison {
  var ours = Answers(), theirs = Answers()
  if own_id is some(own) { ours.copy_writer(id, here.answers, own) }
  theirs.copy_writer(id, backup.answers, id)
  Comparison(ours, theirs, here.withdrawals_of(backup.writers[id].name))
}

pub fn Share.new(
  here: Notebook,
  own_id: Int?,
  backup: Notebook,
  id: Int,
  found: Findings,
) -> Share {
  writer = backup.writers[id]
  own = if own_id is some(it) { here.writers[it] } else { writer }
  own_lessons = lessons_by(here, writer.name)
  lessons = backup.lessons.values().filter(lesson => {
    lesson.writer_id == id and not own_lessons.any(it => it.notes == lesson.notes)
  })

  titles = own_lessons.map(it => it.name())
  Share {
    writer,
    own_id,
    name: own.name,
    mappings: differences.of_mappings(id, own.mappings, writer.mappings),
    lessons,
    titles_in_the_way: titles.filter(title => lessons.any(it => title.starts_with(it.name()))),
    answers: found,
  }
}

fn lessons_by(book: Notebook, writer_name: Str) -> List<Lesson> {
  book.lessons.values().filter(it => {
    writers.is_same_name(book.writers[it.writer_id].name, writer_name)
  })
}

fn Share.is_empty(self) -> Bool {
  @mappings is none and @lessons.is_empty() and @answers.is_empty()
}

fn Share.brings_something(self, choices: Choices) -> Bool {
  @lessons.any(it => choices.is_ticked(it))
    or @answers.additions.any((_, it) => choices.answers.is_ticked(it))
}

// The lessons that will come, with the titles that they'll have here.
pub fn Share.ticked_lessons(self, choices: Choices) -> List<Lesson> {
  var ticked = @lessons.filter(it => choices.is_ticked(it)), taken = Set.of(@titles_in_the_way)

  // A number is never one that a later lesson has in its own title.
  wanted = Set.of(ticked.map(it => it.name()))
  for edit lesson in ticked {
    name = lesson.name()
    var number = 2
    while taken.has(lesson.name()) or (lesson.name() != name and wanted.has(lesson.name())) {
      lesson.title = "{name} ({number})"
      number += 1
    }

    taken.add(lesson.name())
  }

  ticked
}
