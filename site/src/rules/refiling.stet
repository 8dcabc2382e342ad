// Files again the answers that were saved while each shape of apostrophe made another word.
import ./answers { Answer, Answers, WordKey }
import ./letters

// Two answers that now belong in one place are made one if they have the same spelling. Spellings
// that contradict each other both stay, as rivals, until someone corrects or withdraws one.
pub fn refiled(saved: Answers) -> Answers {
  var all = Answers(), waiting = saved.by_word.values().sorted_by(turn), rival: Size = 0
  while not waiting.is_empty() {
    var left = List<Answer>()
    for answer in take waiting {
      moved = Answer { ..copy answer, word_key: straightened(answer.word_key).as_rival(rival) }
      if all.contradicts(moved) {
        left.push(answer)
      } else if all.by_word.get(moved.word_key) is some(same) {
        all.put(if moved.day < same.day { as_one(moved, same) } else { as_one(same, moved) })
      } else {
        all.put(moved)
      }
    }

    waiting = left
    rival += 1
  }

  all
}

fn straightened(word_key: WordKey) -> WordKey {
  WordKey {
    ..word_key,
    word: letters.straightened(word_key.word),
    meaning: letters.straightened(word_key.meaning),
  }
}

// Rivals keep their order, and get the same one in each notebook that has them, so that a join
// compares like with like.
fn turn(answer: Answer) -> (Size, Text) {
  filed = answer.word_key
  (filed.rival, if straightened(filed) == filed { "" } else { filed.id() })
}

// It keeps every use, even two for one English, since their apostrophes choose between rivals.
fn as_one(earlier: Answer, later: Answer) -> Answer {
  Answer { ..earlier, day: later.day, later_tokens: earlier.later_tokens + later.tokens() }
}
