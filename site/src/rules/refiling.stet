// Files each answer under the word and English that she was asked about, as they're compared today.
// A saved one may be from when apostrophes, spaces, punctuation or brackets counted differently.
import ./answers { Answers }
import ./one_answer { Answer }
import ./syllabary { Spelling }
import ./tokens { Token }
import ./word_keys { WordKey }

part proofs/refiling

// Two answers that now belong in one place are made one if they have the same spelling. Spellings
// that contradict each other both stay, as rivals, until someone corrects or withdraws one.
pub fn refiled(saved: Answers) -> Answers {
  claim every _, answer in saved.by_word { holds(result, answer) }
  claim has_spellings_from(result, saved)

  pieces = all_moved(saved.by_word.values().sorted_by(turn))
  all = file_all(pieces)
  prove every _, answer in saved.by_word { holds(all, answer) } by {
    its_pieces_hold_it(all, answer, pieces)
  }

  all
}

// Each use that the answer was given for still has its spelling, for the same meaning.
pub spec fn holds(all: Answers, answer: Answer) -> Bool {
  opaque
  every token: Token {
    if has_use(answer, token) {
      any word_key, now in all.by_word {
        word_key == now.word_key and stands_for(now, answer, token)
      }
    }
  }
}

// Each spelling is one that she gave for that writer's word and meaning.
pub spec fn has_spellings_from(all: Answers, saved: Answers) -> Bool {
  every word_key, now in all.by_word {
    any _, answer in saved.by_word { is_piece_of(word_key, now.spelling, answer) }
  }
}

spec fn is_piece_of(word_key: WordKey, spelling: Spelling, answer: Answer) -> Bool {
  word_key.writer_id == answer.word_key.writer_id
    and spelling == answer.spelling
    and any token: Token {
      has_use(answer, token) and is_place_for(word_key, answer, token)
    }
}

spec fn stands_for(now: Answer, answer: Answer, token: Token) -> Bool {
  is_place_for(now.word_key, answer, token)
    and now.spelling == answer.spelling
    and has_use(now, token)
}

spec fn is_place_for(word_key: WordKey, answer: Answer, token: Token) -> Bool {
  answer.key_of(token) is some(asked)
    and word_key.writer_id == asked.writer_id
    and word_key.word == asked.word
    and word_key.meaning == if answer.is_kept() { asked.meaning } else { "" }
}

spec fn has_use(answer: Answer, token: Token) -> Bool {
  answer.token == token or answer.later_tokens.has(token)
}

fn place_of(answer: Answer, token: Token) -> WordKey {
  asked = answer.word_key.used_as(token)
  if answer.is_kept() { asked } else { asked.for_any_meaning() }
}

// Rivals keep their order, and get the same one in each notebook that has them, since the first
// prints where nothing else chooses between them.
fn turn(answer: Answer) -> (Size, Text) {
  filed = answer.word_key
  (filed.rival, if place_of(answer, answer.token) == filed { "" } else { filed.id() })
}

fn all_moved(given: [Answer]) -> List<Answer> {
  claim every answer in given { is_among(answer, result) }
  claim every piece in result {
    any answer in given { is_piece_of(piece.word_key, piece.spelling, answer) }
  }

  given.flat_map(moved)
}

// The answer in the place where it belongs. It becomes two if she gave it for what are now two
// words, such as "osd(a)" and "osd(a".
fn moved(answer: Answer) -> List<Answer> {
  claim is_among(answer, result)
  claim every piece in result { is_piece_of(piece.word_key, piece.spelling, answer) }

  var all = Map<WordKey, Answer>()
  tokens = answer.tokens()
  for at, token in tokens {
    invariant every place, piece in all {
      piece.word_key == place and is_piece_of(place, piece.spelling, answer)
    }

    invariant every done in tokens[..at] {
      any _, piece in all { stands_for(piece, answer, done) }
    }

    word_key = place_of(answer, token)
    one = Answer { ..answer, word_key, token, later_tokens: [] }
    all[word_key] = match all.get(word_key) {
      some(earlier) => earlier.merged_with(one, :refiling)
      none => one
    }
  }

  all.values()
}

fn file_all(given: [Answer]) -> Answers {
  claim every answer in given { has_filed(result, answer) }
  claim has_only(result, given)

  var all = Answers(), waiting = given.list(), rival: Size = 0
  while not waiting.is_empty() {
    // Each answer has been filed, or waits for the next rival's turn.
    invariant every answer in given { waiting.has(answer) or has_filed(all, answer) }
    invariant every answer in waiting { given.has(answer) }

    var left = List<Answer>()
    for at, answer in waiting {
      invariant every it in given { waiting[at..].has(it) or left.has(it) or has_filed(all, it) }

      if not file(edit all, answer, rival) { left.push(answer) }
    }

    waiting = left
    rival += 1
  }

  all
}

// Returns false, and changes nothing, if this rival has a spelling that contradicts the answer.
fn file(edit all: Answers, answer: Answer, rival: Size) -> Bool {
  claim if result { has_filed(all, answer) }
  claim every it: Answer {
    if has_filed(old all, it) { has_filed(all, it) }
  }

  claim every word_key, now in all.by_word {
    (old all).by_word.get(word_key)?.spelling == now.spelling or is_like(word_key, now, answer)
  }

  placed = Answer { ..answer, word_key: answer.word_key.as_rival(rival) }
  if all.contradicts(placed) { return false }
  all.put(match all.by_word.get(placed.word_key) {
    // The word list shows the earlier one's word.
    some(same) if placed.day < same.day => placed.merged_with(same, :refiling)
    some(same) => same.merged_with(placed, :refiling)
    none => placed
  })

  true
}
