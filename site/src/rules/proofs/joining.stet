// Why joining each writer's share in turn keeps the claims of Notebook.join.
part of notebook

spec fn is_share_joined(
  book: Notebook,
  before: Notebook,
  share: Share,
  joined: Answers,
  placed: Int?,
) -> Bool {
  id = placed
    else return identical(book, before) and joined.by_word.is_empty() and share.own_id is none
  keeps_lessons(book, before)
    and adds_lessons(book, before, share, id)
    and is_placed(book, before, share, id)
    and files_answers(book.answers, before.answers, id, joined, share.writer.id)
}

spec fn adds_lessons(book: Notebook, before: Notebook, share: Share, writer_id: Int) -> Bool {
  every id, lesson in book.lessons {
    before.lessons.has(id)
      or (lesson.writer_id == writer_id and any it in share.lessons { it.notes == lesson.notes })
  }
}

spec fn is_placed(book: Notebook, before: Notebook, share: Share, id: Int) -> Bool {
  if share.own_id is some(own) {
    id == own
  } else {
    not before.writers.has(id) and book.writers.get(id)?.name == share.writer.name
  }
}

spec fn files_answers(
  now: Answers,
  before: Answers,
  id: Int,
  joined: Answers,
  source_id: Int,
) -> Bool {
  every word_key: WordKey {
    if word_key.writer_id == id {
      now.by_word.get(word_key)?.spelling == joined.by_word.get(word_key.under(source_id))?.spelling
        and now.spelling_for(word_key) == joined.spelling_for(word_key.under(source_id))
    } else {
      now.by_word.get(word_key) == before.by_word.get(word_key)
        and now.spelling_for(word_key) == before.spelling_for(word_key)
    }
  }
}

spec fn is_shown(compared: Compared, shown: Preview, choices: Choices) -> Bool {
  compared.share.answers.is_decided(choices.answers)
    and (compared.share.answers.is_empty() or shown.shares.has(compared.share))
}

proof fn equal_previews_show_the_same(
  compared: Compared,
  now: Preview,
  shown: Preview,
  choices: Choices,
) {
  require now == shown and (compared.share.answers.is_empty() or now.shares.has(compared.share))
  require every share in shown.shares { share.answers.is_decided(choices.answers) }
  claim is_shown(compared, shown, choices)

  if compared.share.answers.is_empty() { return }
  at = now.shares.find_where(it => it == compared.share) else return
  prove now.shares[at] == shown.shares[at]
  prove shown.shares[at] == compared.share
  prove shown.shares[at].answers.is_decided(choices.answers)
  prove every word_key, found in compared.share.answers.disagreements {
    shown.shares[at].answers.disagreements.get(word_key) == found
  }
}

spec fn is_among(all: [Compared], word_key: WordKey) -> Bool {
  any it in all { it.share.writer.id == word_key.writer_id }
}

// The backup's spelling is left out, or is under a writer that none of the `rest` will change.
spec fn has_taken(
  book: Notebook,
  backup: Notebook,
  word_key: WordKey,
  shown: Preview,
  choices: Choices,
  rest: [Compared],
) -> Bool {
  opaque
  hers = backup.answers.spelling_for(word_key) else return true
  shown.leaves_out_theirs(word_key, hers, choices) or any id, _ in book.writers {
    is_same_writer(book, id, backup, word_key.writer_id)
      and book.answers.spelling_for(word_key.under(id)) == hers
      and every it in rest { it.share.own_id != id }
  }
}

// One writer's share takes the notebook from `before` to `after`. The join began with `start`.
spec data Step {
  start: Notebook,
  before: Notebook,
  after: Notebook,
  backup: Notebook,
  compared: Compared,
  joined: Answers,
  placed: Int?,
  shown: Preview,
  choices: Choices,
}

spec fn Step.is_taken(self) -> Bool {
  @compared.is_true_of(@start, @backup)
    and is_shown(@compared, @shown, @choices)
    and keeps_lessons(@before, @start)
    and is_share_joined(@after, @before, @compared.share, @joined, @placed)
    and (every word_key, answer in @joined.by_word {
      @compared.answers.ours.has_spelling(word_key, answer.spelling)
        or @compared.answers.theirs.has_spelling(word_key, answer.spelling)
    })
    and every word_key: WordKey {
      @compared.answers.loses_nothing_unseen(@joined, word_key, @choices.answers)
    }
}

proof fn a_share_is_joined(step: Step, all: [Compared], at: Int) {
  require step.is_taken() and 0 <= at < all.size and identical(all[at], step.compared)
  require preview.are_paired_once(all)
    and every it in all { it.is_true_of(step.start, step.backup) }
  require has_lessons_from(step.before, step.start, step.backup)
    and has_spellings_from(step.before, step.start, step.backup)
  require every word_key: WordKey {
    keeps_ours(step.before, step.start, word_key, step.shown, step.choices)
  }

  require every word_key: WordKey {
    if is_among(all[..at], word_key) and not is_held_back(step.start, step.backup, word_key) {
      has_taken(step.before, step.backup, word_key, step.shown, step.choices, all[at..])
    }
  }

  claim has_lessons_from(step.after, step.start, step.backup)
    and has_spellings_from(step.after, step.start, step.backup)
  claim every word_key: WordKey {
    keeps_ours(step.after, step.start, word_key, step.shown, step.choices)
  }

  claim every word_key: WordKey {
    if is_among(all[..at + 1], word_key) and not is_held_back(step.start, step.backup, word_key) {
      has_taken(step.after, step.backup, word_key, step.shown, step.choices, all[at + 1..])
    }
  }

  lessons_come_from_the_backup(step)
  spellings_come_from_either(step)
  prove every word_key: WordKey {
    keeps_ours(step.after, step.start, word_key, step.shown, step.choices)
  } by {
    ours_stay(step, word_key)
  }

  prove if step.placed is some(id) {
    every it in all[at + 1..] { it.share.own_id != id }
  }

  prove every word_key: WordKey {
    if is_among(all[..at + 1], word_key) and not is_held_back(step.start, step.backup, word_key) {
      has_taken(step.after, step.backup, word_key, step.shown, step.choices, all[at + 1..])
    }
  } by {
    if word_key.writer_id == step.compared.share.writer.id {
      theirs_are_taken(step, word_key, all[at + 1..])
    } else {
      earlier_ones_stay(step, word_key, all[at..], all[at + 1..])
    }
  }
}

proof fn writers_stay_the_same(step: Step) {
  require step.is_taken()
  claim if step.placed is some(id) {
    is_same_writer(step.after, id, step.backup, step.compared.share.writer.id)
  }

  claim every id: Int {
    every other: Int {
      if is_same_writer(step.before, id, step.backup, other) {
        is_same_writer(step.after, id, step.backup, other)
      }
    }
  }
}

proof fn lessons_come_from_the_backup(step: Step) {
  require step.is_taken() and has_lessons_from(step.before, step.start, step.backup)
  claim has_lessons_from(step.after, step.start, step.backup)

  writers_stay_the_same(step)
}

proof fn spellings_come_from_either(step: Step) {
  require step.is_taken() and has_spellings_from(step.before, step.start, step.backup)
  claim has_spellings_from(step.after, step.start, step.backup)

  writers_stay_the_same(step)
  source = step.compared.share.writer.id
  prove preview.is_copy(
    step.compared.answers.ours, source, step.start.answers, step.compared.share.own_id,
  )
  prove preview.is_offered(
    step.compared.answers.theirs, source, step.start.answers, step.compared.share.own_id,
    step.backup.answers,
  )
  prove every word_key, answer in step.after.answers.by_word {
    if word_key.writer_id == step.placed {
      step.start.answers.has_spelling(word_key, answer.spelling)
        or step.backup.answers.has_spelling(word_key.under(source), answer.spelling)
    }
  } by {
    prove step.joined.by_word.get(word_key.under(source))?.spelling == answer.spelling
    prove step.compared.answers.ours.has_spelling(word_key.under(source), answer.spelling)
      or step.compared.answers.theirs.has_spelling(word_key.under(source), answer.spelling)
  }
}

proof fn ours_stay(step: Step, word_key: WordKey) {
  require step.is_taken()
    and keeps_ours(step.before, step.start, word_key, step.shown, step.choices)
  claim keeps_ours(step.after, step.start, word_key, step.shown, step.choices)

  hers = step.start.answers.spelling_for(word_key) else return
  if word_key.writer_id != step.placed { return }
  there = word_key.under(step.compared.share.writer.id)
  prove step.start.writers.has(word_key.writer_id)
  prove step.compared.share.own_id == word_key.writer_id
  prove step.compared.answers.ours.spelling_for(there) == hers
  prove step.compared.answers.loses_nothing_unseen(step.joined, there, step.choices.answers)
  if step.compared.share.answers.leaves_out_ours(there, hers, step.choices.answers) {
    prove step.shown.shares.has(step.compared.share)
    prove step.shown.leaves_out_ours(word_key, hers, step.choices)
  }
}

proof fn theirs_are_taken(step: Step, word_key: WordKey, rest: [Compared]) {
  require step.is_taken() and word_key.writer_id == step.compared.share.writer.id
  require not is_held_back(step.start, step.backup, word_key)
  require if step.placed is some(id) {
    every it in rest { it.share.own_id != id }
  }

  claim has_taken(step.after, step.backup, word_key, step.shown, step.choices, rest)

  hers = step.backup.answers.spelling_for(word_key) else return
  writers_stay_the_same(step)
  if step.compared.share.own_id is some(own) {
    prove is_same_writer(step.start, own, step.backup, word_key.writer_id)
    prove not comparison.is_held_back(step.start.answers, own, step.backup.answers, word_key)
  }

  prove step.compared.answers.theirs.spelling_for(word_key) == hers
  prove step.compared.answers.loses_nothing_unseen(step.joined, word_key, step.choices.answers)
  if step.compared.share.answers.leaves_out_theirs(word_key, hers, step.choices.answers) {
    prove step.shown.shares.has(step.compared.share)
    prove step.shown.leaves_out_theirs(word_key, hers, step.choices)
  } else {
    prove step.placed is some(id) and step.after.answers.spelling_for(word_key.under(id)) == hers
  }
}

proof fn earlier_ones_stay(step: Step, word_key: WordKey, left: [Compared], rest: [Compared]) {
  require step.is_taken()
    and has_taken(step.before, step.backup, word_key, step.shown, step.choices, left)
  require not left.is_empty() and identical(left[0], step.compared) and identical(left[1..], rest)
  claim has_taken(step.after, step.backup, word_key, step.shown, step.choices, rest)

  writers_stay_the_same(step)
}
