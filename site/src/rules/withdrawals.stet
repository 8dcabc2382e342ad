// The spellings that she took back, which a join doesn't bring back unasked.
import json { Json }
import ./english
import ./letters
import ./one_answer { Answer }
import ./syllabary { Spelling }
import ./writers

// It goes by the writer's name, as a backup's answers do, so that it outlasts a writer who is
// removed.
pub data Withdrawal is Json { writer_name: Text, word: Text, spelling: Spelling }

// One writer's withdrawals. An old one may have been saved with a curly apostrophe, which `new`
// straightens, or without the brackets at its word's ends, which `has` allows for.
pub type Withdrawn { pub readonly all: List<Withdrawal> }

pub fn Withdrawn.new(saved: [Withdrawal], writer_name: Str) -> Withdrawn {
  own = saved.filter(it => writers.is_same_name(it.writer_name, writer_name))
  Withdrawn { all: own.map(it => Withdrawal { ..it, word: letters.straightened(it.word) }) }
}

// Whether she took back this answer's spelling, for its word.
pub fn Withdrawn.has(self, answer: Answer) -> Bool {
  word = answer.word_key.word
  @all.any(it => {
    it.spelling == answer.spelling and (it.word == word or it.word == english.unpunctuated(word))
  })
}
