// Why moving each answer, and then filing the pieces, keeps the claims of `refiled`.
part of refiling

spec fn is_among(answer: Answer, pieces: [Answer]) -> Bool {
  opaque
  every token: Token {
    if has_use(answer, token) {
      any piece in pieces { stands_for(piece, answer, token) }
    }
  }
}

spec fn has_filed(all: Answers, answer: Answer) -> Bool {
  opaque
  any word_key, now in all.by_word { is_like(word_key, now, answer) and covers(now, answer) }
}

spec fn has_only(all: Answers, given: [Answer]) -> Bool {
  every word_key, now in all.by_word {
    any answer in given { is_like(word_key, now, answer) }
  }
}

// Whether what's filed here has the answer's spelling and its place, under any rival's number.
spec fn is_like(word_key: WordKey, now: Answer, answer: Answer) -> Bool {
  word_key.as_rival(0) == answer.word_key.as_rival(0) and now.spelling == answer.spelling
}

spec fn covers(now: Answer, answer: Answer) -> Bool {
  now.spelling == answer.spelling
    and has_use(now, answer.token)
    and every token in answer.later_tokens { has_use(now, token) }
}

proof fn its_pieces_hold_it(all: Answers, answer: Answer, pieces: [Answer]) {
  require is_among(answer, pieces) and every piece in pieces { has_filed(all, piece) }
  claim holds(all, answer)
}
