// Opens a backup in place of everything, and finds the answers that its warning has to count.
part of notebook

// Whether `other` has the spelling that `book` has for this word, whichever day she gave it, and
// prints no other in its place. A writer's id means nothing in another notebook, so writers go by
// their names. Nor does a rival's number.
spec fn preserves(other: Notebook, book: Notebook, answer: Answer) -> Bool {
  opaque
  own = book.writers.get(answer.word_key.writer_id) else return false
  any id, writer in other.writers {
    unicode.name_key(writer.name) == unicode.name_key(own.name)
      and (any rival: Size {
        other.answers.by_word.get(answer.word_key.under(id).as_rival(rival))?.spelling
          == answer.spelling
      })
      and every token in answer.tokens() {
        // Where a rival hides her answer in `book`, printing that rival changes nothing either.
        other.prints(id, token) == answer.spelling
          or other.prints(id, token) == book.prints(answer.word_key.writer_id, token)
      }
  }
}

spec fn Notebook.prints(self, writer_id: Int, token: Token) -> Spelling? {
  Lookup(@answers).printed(writer_id, token)
}

// The answers here that are missing from `other`, or would give way to another spelling there.
pub fn Notebook.answers_not_in(self, other: Notebook) -> List<Answer> {
  claim result == @answers.by_word.values().filter(answer => not preserves(other, self, answer))

  // If she's told that nothing will be lost, no approved word goes back to the rules.
  claim if result.is_empty() {
    every word_key: WordKey {
      if @answers.find(word_key) is not none { has_answer(other, self, word_key) }
    }
  }

  (here, there) = (Indexed(self), Indexed(other))
  lost = @answers.by_word.values().filter(answer => not there.preserves(here, answer))

  prove every word_key: WordKey {
    if lost.is_empty() and @answers.find(word_key) is not none { has_answer(other, self, word_key) }
  } by {
    if lost.is_empty() and @answers.find(word_key) is some(hers) {
      a_preserved_answer_is_found(other, self, hers, word_key)
    }
  }

  lost
}

// A notebook and the lookup of its own answers, which is made once for all of them.
type Indexed { book: read Notebook, lookup: Lookup }
  claim identical(@lookup.answers, @book.answers)

fn Indexed.new(book: Notebook) -> Indexed {
  claim identical(result.book, book)

  Indexed { book, lookup: Lookup(book.answers) }
}

fn Indexed.preserves(self, source: Indexed, answer: Answer) -> Bool {
  claim result == preserves(@book, source.book, answer)

  own_id = answer.word_key.writer_id
  @book.writers.any((id, writer) => {
    @lookup.has_as_any_rival(answer.word_key.under(id), answer.spelling)
      and writers.is_same_name(writer.name, source.book.writers[own_id].name)
      and answer.tokens().all(token => {
        printed = @lookup.printed(id, token)
        printed == answer.spelling or printed == source.lookup.printed(own_id, token)
      })
  })
}

spec fn has_answer(other: Notebook, book: Notebook, word_key: WordKey) -> Bool {
  opaque
  own = book.writers.get(word_key.writer_id) else return false
  any id, writer in other.writers {
    unicode.name_key(writer.name) == unicode.name_key(own.name) and any rival: Size {
      other.answers.find(word_key.under(id).as_rival(rival)) is not none
    }
  }
}

proof fn a_preserved_answer_is_found(
  other: Notebook,
  book: Notebook,
  hers: Answer,
  word_key: WordKey,
) {
  require preserves(other, book, hers)
  require hers.word_key == word_key or hers.word_key == word_key.for_any_meaning()
  claim has_answer(other, book, word_key)
}

// Takes a backup in place of everything. Returns false if that would lose an answer that the person
// wasn't warned of, as when another tab has recorded one since.
pub fn Notebook.restore(edit self, backup: Notebook, warned_of: [Answer]) -> Bool {
  claim result == (old self).answers_not_in(backup).all(answer => warned_of.has(answer))
  claim every _, answer in old @answers.by_word {
    not result or preserves(backup, old self, answer) or warned_of.has(answer)
  }

  claim if result { identical(self, backup) } else { identical(self, old self) }

  if not @answers_not_in(backup).all(answer => warned_of.has(answer)) { return false }
  self = backup
  true
}
