// Which uses of a word find her answer, and which never do.
part of answers

// Her answer is found for the word with any capitals, any shape of apostrophe, and any punctuation
// around it but a bracket that pairs with one inside.
pub proof fn an_answer_follows_its_word(
  given: Answers,
  writer_id: Int,
  asked: Token,
  later: Token,
  opening: [Char],
  word: Str,
  closing: [Char],
  rival: Size,
) {
  require later.written.char_list() == opening + word.char_list() + closing
  require opening.all(punctuation.is_punctuation) and closing.all(punctuation.is_punctuation)
  require punctuation.keeps_to_itself(
    later.written.char_list(),
    opening.size,
    opening.size + word.char_list().size,
  )
  require punctuation.has_plain_ends(word.char_list())
    and letters.plain(word) == letters.plain(asked.parts().word)

  claim if letters.plain(english.tidied(later.english()))
      == letters.plain(english.tidied(asked.english())) {
    given.find(key_for(writer_id, later).as_rival(rival))
      == given.find(key_for(writer_id, asked).as_rival(rival))
  }

  // An answer for any meaning follows it to other English too, unless that has its own.
  claim if given.by_word.get(key_for(writer_id, asked).as_rival(rival).for_any_meaning())
      is some(answer) {
    given.by_word.has(key_for(writer_id, later).as_rival(rival))
      or given.find(key_for(writer_id, later).as_rival(rival)) == answer
  }

  punctuation.punctuation_is_set_apart(later.written, opening, word, closing)
}

// Her answer is never put to another writer's word, to one with other letters or marks, or to
// other English if she kept it to one meaning.
pub proof fn an_answer_stays_with_its_word(
  given: Answers,
  answer: Answer,
  asked_id: Int,
  asked: Token,
  writer_id: Int,
  later: Token,
  rival: Size,
) {
  require answer.word_key == key_for(asked_id, asked).as_rival(rival)
    or answer.word_key == key_for(asked_id, asked).as_rival(rival).for_any_meaning()
  require given.find(key_for(writer_id, later).as_rival(rival)) == answer

  claim writer_id == asked_id
  claim letters.spelled_out(later.parts().word) == letters.spelled_out(asked.parts().word)
  claim answer.word_key.meaning.is_empty()
    or letters.spelled_out(english.tidied(later.english()))
      == letters.spelled_out(english.tidied(asked.english()))

  letters.comparing_keeps_every_mark(later.parts().word, asked.parts().word)
  letters.comparing_keeps_every_mark(
    english.tidied(later.english()),
    english.tidied(asked.english()),
  )
}
