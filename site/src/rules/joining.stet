// Joins a backup to the notebook, one writer at a time.
part of notebook

// Adds a backup to what's here. It returns false, and changes nothing, if a disagreement has no
// choice or the preview is no longer the one that was `shown`, as when another tab has been used.
pub fn Notebook.join(edit self, backup: Notebook, shown: Preview, choices: Choices) -> Bool {
  claim result == (Preview(old self, backup) == shown and shown.open_count(choices) <= 0)
  claim if not result { identical(self, old self) }

  claim keeps_lessons(self, old self) and has_lessons_from(self, old self, backup)
  claim has_spellings_from(self, old self, backup)

  // Each spelling that she gave in either notebook is still hers for that writer, word and English,
  // unless it was shown and someone chose to leave it out, or it's the backup's for a word that's
  // held back by its rivals.
  claim every word_key: WordKey { keeps_ours(self, old self, word_key, shown, choices) }
  claim if result {
    every word_key: WordKey {
      takes_theirs(self, backup, word_key, shown, choices)
        or is_held_back(old self, backup, word_key)
    }
  }

  all = preview.compare_writers(self, backup)
  now = preview.of_writers(all, self, backup)
  if now != shown or shown.open_count(choices) > 0 { return false }

  prove every it in all { is_shown(it, shown, choices) } by {
    equal_previews_show_the_same(it, now, shown, choices)
  }

  if choices.side(shown.chart) == :theirs { @chart = backup.chart }
  for at, it in all {
    // No writer's turn changes a lesson, or invents a lesson or a spelling.
    invariant keeps_lessons(self, old self) and has_lessons_from(self, old self, backup)
    invariant has_spellings_from(self, old self, backup)

    // Ours are safe all along, and the backup's once their writer's turn has passed.
    invariant every word_key: WordKey { keeps_ours(self, old self, word_key, shown, choices) }
    invariant every word_key: WordKey {
      if is_among(all[..at], word_key) and not is_held_back(old self, backup, word_key) {
        has_taken(self, backup, word_key, shown, choices, all[at..])
      }
    }

    joined = it.answers.joined(choices.answers)
    spec before = self
    placed = @join_share(it.share, joined, choices)
    proof a_share_is_joined(
      Step {
        start: old self,
        before,
        after: self,
        backup,
        compared: it,
        joined,
        placed,
        shown,
        choices,
      },
      all,
      at,
    )
  }

  prove every word_key: WordKey {
    takes_theirs(self, backup, word_key, shown, choices) or is_held_back(old self, backup, word_key)
  } by {
    if backup.answers.spelling_for(word_key) is not none {
      prove backup.writers.has(word_key.writer_id)
    }
  }

  true
}

// Each lesson is just as it was, and each writer has the name that they had.
spec fn keeps_lessons(book: Notebook, before: Notebook) -> Bool {
  (every id, lesson in before.lessons { book.lessons.get(id) == lesson })
    and every id, writer in before.writers { book.writers.get(id)?.name == writer.name }
}

// Each lesson that was added has the notes of one in the backup, whose writer has the same name.
spec fn has_lessons_from(book: Notebook, before: Notebook, backup: Notebook) -> Bool {
  every id, lesson in book.lessons {
    before.lessons.has(id) or any _, source in backup.lessons {
      source.notes == lesson.notes
        and is_same_writer(book, lesson.writer_id, backup, source.writer_id)
    }
  }
}

spec fn is_same_writer(book: Notebook, id: Int, other: Notebook, other_id: Int) -> Bool {
  opaque
  book.writers.get(id) is some(a)
    and other.writers.get(other_id) is some(b)
    and writers.name_key(a.name) == writers.name_key(b.name)
}

// Her name is put to no spelling that neither notebook had for that writer's word.
spec fn has_spellings_from(book: Notebook, before: Notebook, backup: Notebook) -> Bool {
  every word_key, answer in book.answers.by_word {
    before.answers.has_spelling(word_key, answer.spelling) or any id, _ in backup.writers {
      is_same_writer(book, word_key.writer_id, backup, id)
        and backup.answers.has_spelling(word_key.under(id), answer.spelling)
    }
  }
}

spec fn keeps_ours(
  book: Notebook,
  before: Notebook,
  word_key: WordKey,
  shown: Preview,
  choices: Choices,
) -> Bool {
  hers = before.answers.spelling_for(word_key) else return true
  book.answers.spelling_for(word_key) == hers or shown.leaves_out_ours(word_key, hers, choices)
}

spec fn takes_theirs(
  book: Notebook,
  backup: Notebook,
  word_key: WordKey,
  shown: Preview,
  choices: Choices,
) -> Bool {
  hers = backup.answers.spelling_for(word_key) else return true
  shown.leaves_out_theirs(word_key, hers, choices) or any id, _ in book.writers {
    is_same_writer(book, id, backup, word_key.writer_id)
      and book.answers.spelling_for(word_key.under(id)) == hers
  }
}

spec fn is_held_back(book: Notebook, backup: Notebook, word_key: WordKey) -> Bool {
  opaque
  any id, _ in book.writers {
    is_same_writer(book, id, backup, word_key.writer_id)
      and comparison.is_held_back(book.answers, id, backup.answers, word_key)
  }
}

// `joined` has all the answers that the writer is to have, under the id that the backup uses. This
// returns the writer's id here, or none if they're new and bring nothing.
fn Notebook.join_share(edit self, share: Share, joined: Answers, choices: Choices) -> Int? {
  proved require if share.own_id is some(own) { @writers.has(own) }
  claim is_share_joined(self, old self, share, joined, result)

  new_lessons = share.ticked_lessons(choices)
  if share.own_id is none and new_lessons.is_empty() and joined.by_word.is_empty() { return none }

  id = share.own_id else @add_writer(share.writer.name)
  if share.own_id is none or choices.side(share.mappings) == :theirs {
    @writers[id].mappings = share.writer.mappings
  }

  for lesson in new_lessons {
    invariant keeps_lessons(self, old self)
      and adds_lessons(self, old self, share, id)
      and is_placed(self, old self, share, id)
    invariant identical(@answers, old @answers)

    _ = @add_lesson(lesson.title, id, lesson.notes)
  }

  @answers.copy_writer(id, joined, share.writer.id)
  id
}
