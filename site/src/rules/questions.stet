// Gathers the words to ask the elder about, so that she's asked about each of them once.
import ./handout { Passage, Word }
import ./homographs { Homographs }
import ./one_answer { Answer }
import ./word_keys { WordKey }

// `word_key` is where her answer will be filed. The word and its passage are the first use.
pub data Question { word_key: WordKey, word: Word, passage: Passage }

// Whether an answer to the question would be found for the word.
spec fn settles(question: Question, word: Word) -> Bool {
  question.word_key == word.word_key or question.word_key == word.word_key.for_any_meaning()
}

// A word that she has just answered stays under that answer's key.
spec fn shows_its_word(question: Question, passages: [Passage]) -> Bool {
  passages.has(question.passage)
    and question.passage.words.has(question.word)
    and match question.word.verdict {
      some(:approved(answer)) => question.word_key == answer.word_key
      some(_) => settles(question, question.word)
      none => false
    }
}

spec fn has_marked(questions: Map<WordKey, Question>, words: [Word], found: Homographs) -> Bool {
  every word in words {
    if word.is_undecided() { questions.has(found.filing_key(word)) }
  }
}

// Marked words are always asked. `just_answered` keeps questions in their places while she works.
pub fn gather(
  passages: [Passage],
  spelled_two_ways: Set<WordKey>,
  checks_suggestions: Bool,
  just_answered: Set<WordKey>,
) -> List<Question> {
  // No marked word is left off her sheet.
  claim every passage in passages {
    every word in passage.words {
      if word.is_undecided() {
        any question in result { settles(question, word) }
      }
    }
  }

  // One that she has spelled two ways has a question for its own English.
  claim every passage in passages {
    every word in passage.words {
      if word.is_undecided() and spelled_two_ways.has(word.word_key.word_alone()) {
        any question in result { question.word_key == word.word_key }
      }
    }
  }

  // She's asked each thing once, and is shown the very word that her answer will be filed under.
  claim result.all_distinct(question => question.word_key)
  claim every question in result { shows_its_word(question, passages) }

  found = Homographs(passages, spelled_two_ways)
  var questions = Map<WordKey, Question>()
  for at, passage in passages {
    invariant every filed, question in questions {
      question.word_key == filed and shows_its_word(question, passages)
    }

    for position, word in passage.words {
      invariant every done in passages[..at] { has_marked(questions, done.words, found) }
      invariant has_marked(questions, passage.words[..position], found)

      word_key = found.filing_key(word)
      is_asked = match word.verdict else continue {
        :undecided(_) => true
        :suggested(_) => checks_suggestions
        :approved(_) => just_answered.has(word_key)
      }

      if is_asked and not questions.has(word_key) {
        questions[word_key] = Question { word_key, word, passage }
      }
    }
  }

  questions.values()
}

// The spellings to put before her, which are none once she has answered.
pub fn Question.choices(self) -> List<Text> {
  match @word.verdict else return [] {
    :approved(_) => []
    :suggested(spelling) => [spelling]
    :undecided(choices) => choices
  }
}

pub fn Question.answer(self) -> Answer? {
  if @word.verdict is some(:approved(answer)) { answer } else { none }
}
