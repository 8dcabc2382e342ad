// Gathers the words to ask the elder about, so that she's asked about each of them once.
import ./answers { Answer, WordKey }
import ./handout { Passage, Word }

// `word_key` is where her answer will be filed. The word and its passage are the first use.
pub data Question { word_key: WordKey, word: Word, passage: Passage }

// The words that a writer has given more than one meaning here, or that she has spelled two ways.
// Each may really be two words.
pub fn homographs(passages: [Passage]) -> Set<WordKey> {
  claim every passage in passages { has_two_ways(result, passage.words) }

  var first_meanings = Map<WordKey, Text>(), found = Set<WordKey>()
  for at, passage in passages {
    for position, word in passage.words {
      invariant every done in passages[..at] { has_two_ways(found, done.words) }
      invariant has_two_ways(found, passage.words[..position])

      (word_key, meaning) = (word.word_key.word_alone(), word.word_key.meaning)
      if word.is_spelled_two_ways { found.add(word_key) }
      if word.token.meaning.is_empty() { continue }
      if first_meanings.get_or_insert(word_key, meaning) != meaning { found.add(word_key) }
    }
  }

  found
}

spec fn has_two_ways(found: Set<WordKey>, words: [Word]) -> Bool {
  every word in words {
    if word.is_spelled_two_ways { found.has(word.word_key.word_alone()) }
  }
}

// An answer is usually for the word in any sense, but a homograph gets one for each meaning.
fn filing_key(word: Word, homographs: Set<WordKey>) -> WordKey {
  if word.verdict is some(:approved(answer)) { return answer.word_key }
  if homographs.has(word.word_key.word_alone()) {
    word.word_key
  } else {
    word.word_key.in_any_sense()
  }
}

// Whether the word is a homograph, and shows an answer that she gave for another use of it.
pub fn borrows_answer(word: Word, homographs: Set<WordKey>) -> Bool {
  some(:approved(answer)) = word.verdict else return false
  homographs.has(word.word_key.word_alone()) and not answer.is_about(word.word_key)
}

// Where to file an answer for a word that's selected in the notes. If it may be another word than
// the one that she has answered, the new answer goes beside that one and not in its place.
pub fn key_to_record(word: Word, homographs: Set<WordKey>) -> WordKey {
  // Of a word with two meanings, it replaces no answer but one for this very meaning.
  claim if homographs.has(word.word_key.word_alone()) and result != word.word_key {
    word.verdict is some(:approved(answer))
      and result == answer.word_key
      and answer.was_given_for(word.word_key)
  }

  may_be_another = word.other_meaning() is not none or borrows_answer(word, homographs)
  if may_be_another { word.word_key } else { filing_key(word, homographs) }
}

// Whether an answer to the question would be found for the word.
spec fn settles(question: Question, word: Word) -> Bool {
  question.word_key == word.word_key or question.word_key == word.word_key.in_any_sense()
}

// A word that she has just answered stays under that answer's key.
spec fn shows_its_word(question: Question, passages: [Passage]) -> Bool {
  passages.has(question.passage)
    and question.passage.words.has(question.word)
    and match question.word.verdict {
      some(:approved(answer)) => question.word_key == answer.word_key
      some(_) => settles(question, question.word)
      none => false
    }
}

spec fn has_marked(
  questions: Map<WordKey, Question>,
  words: [Word],
  ambiguous: Set<WordKey>,
) -> Bool {
  every word in words {
    if word.is_undecided() { questions.has(filing_key(word, ambiguous)) }
  }
}

// Marked words are always asked. `just_answered` keeps questions in their places while she works.
pub fn gather(
  passages: [Passage],
  checks_suggestions: Bool,
  just_answered: Set<WordKey>,
) -> List<Question> {
  // No marked word is left off her sheet.
  claim every passage in passages {
    every word in passage.words {
      if word.is_undecided() {
        any question in result { settles(question, word) }
      }
    }
  }

  // One that she has spelled two ways has a question for its own English.
  claim every passage in passages {
    every word in passage.words {
      if word.is_undecided() and word.is_spelled_two_ways {
        any question in result { question.word_key == word.word_key }
      }
    }
  }

  // She's asked each thing once, and is shown the very word that her answer will be filed under.
  claim result.all_distinct(question => question.word_key)
  claim every question in result { shows_its_word(question, passages) }

  ambiguous = homographs(passages)
  var questions = Map<WordKey, Question>()
  for at, passage in passages {
    invariant every filed, question in questions {
      question.word_key == filed and shows_its_word(question, passages)
    }

    for position, word in passage.words {
      invariant every done in passages[..at] { has_marked(questions, done.words, ambiguous) }
      invariant has_marked(questions, passage.words[..position], ambiguous)

      word_key = filing_key(word, ambiguous)
      is_asked = match word.verdict else continue {
        :undecided(_) => true
        :suggested(_) => checks_suggestions
        :approved(_) => just_answered.has(word_key)
      }

      if is_asked and not questions.has(word_key) {
        questions[word_key] = Question { word_key, word, passage }
      }
    }
  }

  questions.values()
}

// The spellings to put before her, which are none once she has answered.
pub fn Question.choices(self) -> List<Text> {
  match @word.verdict else return [] {
    :approved(_) => []
    :suggested(spelling) => [spelling]
    :undecided(choices) => choices
  }
}

pub fn Question.answer(self) -> Answer? {
  if @word.verdict is some(:approved(answer)) { answer } else { none }
}
