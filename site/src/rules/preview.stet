// What joining a backup would do. It holds only what the person is shown, so it stays the same
// while another tab changes something else.
import ./answers { Answers }
import ./comparison { Comparison, Findings, Side }
import ./differences { Differences }
import ./notebook { Lesson, Notebook }
import ./syllabary { Spelling }
import ./word_keys { WordKey }
import ./writers { Writer }

pub data Preview { chart: Differences?, shares: List<Share> }

// What the backup has for one of its writers, all under the backup's ids. `own_id` is the same
// writer's id here, and `name` is as this notebook has it, if it does.
pub data Share {
  writer: Writer,
  own_id: Int?,
  name: Text,
  mappings: Differences?,
  lessons: List<Lesson>,
  titles_in_the_way: List<Text>,
  answers: Findings,
}

// A writer's share, with all that it takes to join their answers.
pub data Compared { share: Share, answers: Comparison }

pub data Choices {
  answers: comparison.Choices = comparison.Choices {},
  lesson_ticks: Map<Int, Bool> = Map(),
  sets: Map<Differences, Side> = Map(),
}

pub fn Choices.is_ticked(self, lesson: Lesson) -> Bool { @lesson_ticks.get(lesson.id) else true }

pub fn Choices.side(self, found: read Differences?) -> Side? { try @sets.get(try found) }

pub fn Preview.new(here: Notebook, backup: Notebook) -> Preview {
  of_writers(compare_writers(here, backup), here, backup)
}

pub fn of_writers(all: [Compared], here: Notebook, backup: Notebook) -> Preview {
  claim every it in all { it.share.answers.is_empty() or result.shares.has(it.share) }

  Preview {
    chart: differences.of_charts(here.chart, backup.chart),
    shares: all.map(it => it.share).filter(it => not it.is_empty()),
  }
}

// Whether a spelling of this notebook's was shown, and someone chose to leave it out.
pub spec fn Preview.leaves_out_ours(
  self,
  word_key: WordKey,
  spelling: Spelling,
  choices: Choices,
) -> Bool {
  any share in @shares {
    share.own_id == word_key.writer_id
      and share.answers.leaves_out_ours(word_key.under(share.writer.id), spelling, choices.answers)
  }
}

pub spec fn Preview.leaves_out_theirs(
  self,
  word_key: WordKey,
  spelling: Spelling,
  choices: Choices,
) -> Bool {
  any share in @shares {
    share.answers.leaves_out_theirs(word_key, spelling, choices.answers)
  }
}

pub fn Preview.is_empty(self) -> Bool { @chart is none and @shares.is_empty() }

// The chart and the writers' mappings, where they differ.
pub fn Preview.differing_sets(self) -> List<Differences> {
  mappings = @shares.filter_map(it => it.mappings)
  if @chart is some(found) { [found] + mappings } else { mappings }
}

// How many disagreements still need a choice.
pub fn Preview.open_count(self, choices: Choices) -> Int {
  claim if result <= 0 {
    every share in @shares { share.answers.is_decided(choices.answers) }
  }

  @differing_sets().count(it => choices.side(it) is none)
    + @shares.sum(it => it.answers.open_disagreements(choices.answers).size)
}

pub fn Preview.new_writers(self, choices: Choices) -> List<Writer> {
  @shares.filter(it => it.own_id is none and it.brings_something(choices)).map(it => it.writer)
}

// Pairs each of the backup's writers with the writer here who has that name, if there is one.
// Namesakes within a notebook pair off in order, since making them one could lose an answer unseen.
pub fn compare_writers(here: Notebook, backup: Notebook) -> List<Compared> {
  claim every it in result { it.is_true_of(here, backup) }
  claim every id, _ in backup.writers {
    any it in result { it.share.writer.id == id }
  }

  claim are_paired_once(result)

  own_writers = here.writers.values()
  var all = List<Compared>()
  for _, writer in backup.writers {
    invariant every it in all { it.is_true_of(here, backup) }
    invariant every id, _ in backup.writers {
      _rest.has(id) or any it in all { it.share.writer.id == id }
    }

    invariant are_paired_once(all)

    own: read Writer? = own_writers.first_where(candidate => {
      writers.is_same_name(candidate.name, writer.name)
        and not all.any(it => it.share.own_id == candidate.id)
    })

    all.push(compare(here, own, backup, writer))
  }

  all
}

pub spec fn are_paired_once(all: [Compared]) -> Bool {
  every later in 0..all.size {
    every earlier in 0..later {
      all[later].share.own_id is none or all[earlier].share.own_id != all[later].share.own_id
    }
  }
}

pub spec fn Compared.is_true_of(self, here: Notebook, backup: Notebook) -> Bool {
  opaque
  id = @share.writer.id
  backup.writers.get(id) == @share.writer
    and (if @share.own_id is some(own) {
      here.writers.get(own) is some(it)
        and writers.name_key(it.name) == writers.name_key(@share.writer.name)
    })
    and identical(@share.answers, @answers.findings)
    and (every lesson in @share.lessons {
      backup.lessons.get(lesson.id) == lesson and lesson.writer_id == id
    })
    and is_copy(@answers.ours, id, here.answers, @share.own_id)
    and is_offered(@answers.theirs, id, here.answers, @share.own_id, backup.answers)
}

// Whether `theirs` has the backup's spellings for its writer `id`, but for words that are held
// back.
pub spec fn is_offered(
  theirs: Answers,
  id: Int,
  here: Answers,
  own_id: Int?,
  backup: Answers,
) -> Bool {
  opaque
  (every word_key: WordKey {
    if word_key.writer_id == id {
      theirs.spelling_for(word_key) == backup.spelling_for(word_key)
        or (own_id is some(own) and comparison.is_held_back(here, own, backup, word_key))
    }
  })
    and every word_key, answer in theirs.by_word {
      word_key.writer_id == id and backup.has_spelling(word_key, answer.spelling)
    }
}

// Whether `copied` gives its writer `id` the spellings that `source` gives its writer `source_id`.
pub spec fn is_copy(copied: Answers, id: Int, source: Answers, source_id: Int?) -> Bool {
  opaque
  from = source_id else return every word_key: WordKey { not copied.by_word.has(word_key) }
  (every word_key: WordKey {
    if word_key.writer_id == from {
      copied.spelling_for(word_key.under(id)) == source.spelling_for(word_key)
    }
  })
    and every word_key, answer in copied.by_word {
      word_key.writer_id == id and source.has_spelling(word_key.under(from), answer.spelling)
    }
}

fn compare(here: Notebook, own: read Writer?, backup: Notebook, writer: Writer) -> Compared {
  proved require backup.writers.get(writer.id) == writer
  proved require if own is some(it) {
    here.writers.get(it.id) == it and writers.name_key(it.name) == writers.name_key(writer.name)
  }

  claim result.is_true_of(here, backup)
  claim result.share.writer == writer and result.share.own_id == own?.id

  compared = compare_answers(here, own?.id, backup, writer)
  own_lessons = lessons_by(here, writer.name)
  lessons = backup.lessons.values().filter(lesson => {
    lesson.writer_id == writer.id and not own_lessons.any(it => it.notes == lesson.notes)
  })

  titles = own_lessons.map(it => it.name())
  share = Share {
    writer,
    own_id: own?.id,
    name: (own else writer).name,
    mappings: differences.of_mappings(writer.id, (own else writer).mappings, writer.mappings),
    lessons,
    titles_in_the_way: titles.filter(title => lessons.any(it => title.starts_with(it.name()))),
    answers: compared.findings,
  }

  Compared { share, answers: compared }
}

fn compare_answers(here: Notebook, own_id: Int?, backup: Notebook, writer: Writer) -> Comparison {
  claim is_copy(result.ours, writer.id, here.answers, own_id)
  claim is_offered(result.theirs, writer.id, here.answers, own_id, backup.answers)

  var ours = Answers(), theirs = Answers()
  if own_id is some(own) { ours.copy_writer(writer.id, here.answers, own) }
  theirs.copy_writer(writer.id, backup.answers, writer.id)
  prove every it: WordKey {
    if comparison.is_held_back(ours, it.writer_id, theirs, it) {
      own_id is some(own) and comparison.is_held_back(here.answers, own, backup.answers, it)
    }
  } by {
    comparison.copies_hold_back_no_more(ours, theirs, here.answers, own_id, backup.answers, it)
  }

  Comparison(ours, theirs, here.withdrawals_of(writer.name))
}

fn lessons_by(book: Notebook, writer_name: Str) -> List<Lesson> {
  book.lessons.values().filter(it => {
    writers.is_same_name(book.writers[it.writer_id].name, writer_name)
  })
}

fn Share.is_empty(self) -> Bool {
  @mappings is none and @lessons.is_empty() and @answers.is_empty()
}

fn Share.brings_something(self, choices: Choices) -> Bool {
  @lessons.any(it => choices.is_ticked(it))
    or @answers.additions.any((_, it) => choices.answers.is_ticked(it))
}

// The lessons that will come, with the titles that they'll have here.
pub fn Share.ticked_lessons(self, choices: Choices) -> List<Lesson> {
  claim every lesson in result {
    any it in @lessons { it.notes == lesson.notes }
  }

  var ticked = @lessons.filter(it => choices.is_ticked(it)), taken = Set.of(@titles_in_the_way)

  // A number is never one that a later lesson has in its own title.
  wanted = Set.of(ticked.map(it => it.name()))
  for edit lesson in ticked {
    name = lesson.name()
    var number = 2
    while taken.has(lesson.name()) or (lesson.name() != name and wanted.has(lesson.name())) {
      lesson.title = "{name} ({number})"
      number += 1
    }

    taken.add(lesson.name())
  }

  ticked
}
