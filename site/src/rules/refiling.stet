// Files each answer under the word and English that she was asked about, as they're compared today.
// A saved one may be from when its apostrophes, spaces or punctuation set it apart from another.
import ./answers { Answer, Answers, WordKey }
import ./notes { Token }

// Two answers that now belong in one place are made one if they have the same spelling. Spellings
// that contradict each other both stay, as rivals, until someone corrects or withdraws one.
pub fn refiled(saved: Answers) -> Answers {
  claim every _, answer in saved.by_word { holds(result, answer) }
  claim has_spellings_from(result, saved)

  var all = Answers(), waiting = saved.by_word.values().sorted_by(turn), rival: Size = 0
  while not waiting.is_empty() {
    // Each answer has been filed, or waits for the next rival's turn.
    invariant every _, answer in saved.by_word { waiting.has(answer) or holds(all, answer) }
    invariant every answer in waiting { saved.by_word.get(answer.word_key) == answer }

    var left = List<Answer>()
    for at, answer in waiting {
      invariant every _, it in saved.by_word {
        waiting[at..].has(it) or left.has(it) or holds(all, it)
      }

      invariant has_spellings_from(all, saved)

      if not file(edit all, answer, rival) { left.push(answer) }
    }

    waiting = left
    rival += 1
  }

  all
}

// The answer's word and meaning still have its spelling, with every use that it was given for.
pub spec fn holds(all: Answers, answer: Answer) -> Bool {
  opaque
  any word_key, now in all.by_word { is_place_for(word_key, answer) and covers(now, answer) }
}

// Each spelling is one that she gave for that writer's word and meaning.
pub spec fn has_spellings_from(all: Answers, saved: Answers) -> Bool {
  every word_key, now in all.by_word {
    any _, answer in saved.by_word {
      is_place_for(word_key, answer) and answer.spelling == now.spelling
    }
  }
}

spec fn is_place_for(word_key: WordKey, answer: Answer) -> Bool {
  asked = answers.key_for(answer.word_key.writer_id, answer.token)
  word_key.writer_id == asked.writer_id
    and word_key.word == asked.word
    and word_key.meaning == if answer.is_kept() { asked.meaning } else { "" }
}

spec fn covers(now: Answer, answer: Answer) -> Bool {
  now.spelling == answer.spelling
    and has_use(now, answer.token)
    and every token in answer.later_tokens { has_use(now, token) }
}

spec fn has_use(answer: Answer, token: Token) -> Bool {
  answer.token == token or answer.later_tokens.has(token)
}

// Returns false, and changes nothing, if this rival has a spelling that contradicts the answer.
fn file(edit all: Answers, answer: Answer, rival: Size) -> Bool {
  claim if result { holds(all, answer) }
  claim every it: Answer {
    if holds(old all, it) { holds(all, it) }
  }

  claim every word_key, now in all.by_word {
    (old all).by_word.get(word_key)?.spelling == now.spelling
      or (is_place_for(word_key, answer) and now.spelling == answer.spelling)
  }

  moved = Answer { ..answer, word_key: place_of(answer).as_rival(rival) }
  if all.contradicts(moved) { return false }
  all.put(match all.by_word.get(moved.word_key) {
    some(same) => if moved.day < same.day { as_one(moved, same) } else { as_one(same, moved) }
    none => moved
  })

  true
}

fn place_of(answer: Answer) -> WordKey {
  if answer.is_kept() { answer.asked_about() } else { answer.asked_about().in_any_sense() }
}

// Rivals keep their order, and get the same one in each notebook that has them, since the first
// prints where nothing else chooses between them.
fn turn(answer: Answer) -> (Size, Text) {
  filed = answer.word_key
  (filed.rival, if place_of(answer) == filed { "" } else { filed.id() })
}

// It keeps every use, even two for one English, since how they were typed chooses between rivals.
fn as_one(earlier: Answer, later: Answer) -> Answer {
  proved require earlier.spelling == later.spelling
  claim result.word_key == earlier.word_key and covers(result, earlier) and covers(result, later)

  Answer { ..earlier, day: later.day, later_tokens: earlier.later_tokens + later.tokens() }
}
