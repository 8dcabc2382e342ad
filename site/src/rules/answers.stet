// The elder's answers, and the rule that puts them before any suggestion.
import json { Json }
import time
import unicode
import ./letters
import ./notes { Token }
import ./syllabary { Spelling }

// What an answer is filed under. It's made from the word as it was written, marks and all, and
// never from what the mappings or the chart make of it. So no change to those can lose an answer.
// An answer with an empty `meaning` is for the word in any sense.
pub data WordKey is Json { writer_id: Int, word: Text, meaning: Text }

pub fn key_for(writer_id: Int, token: Token) -> WordKey {
  claim result.writer_id == writer_id

  WordKey {
    writer_id,
    word: letters.comparable(token.parts().word),
    meaning: letters.comparable(token.sense()),
  }
}

pub fn WordKey.in_any_sense(self) -> WordKey { WordKey { ..self, meaning: "" } }

pub fn WordKey.id(self) -> Text { "{@writer_id} {@word} {@meaning}" }

// The token is the word that she was asked about, which the word list keeps after its lesson goes.
pub data Answer is Json { word_key: WordKey, token: Token, spelling: Spelling, day: time.Date }

// The word in the sense that she was asked about, even if her answer is for any sense.
pub fn Answer.asked_about(self) -> WordKey { key_for(@word_key.writer_id, @token) }

// An answer takes the place of one that's filed in the same place. If it's kept to one meaning, it
// also takes the place of an answer for any sense that she gave when asked about that meaning.
pub spec fn Answer.replaces(self, earlier: Answer) -> Bool {
  earlier.word_key == @word_key
    or (earlier.word_key == @word_key.in_any_sense() and earlier.asked_about() == @word_key)
}

pub type Answers { pub readonly by_word: Map<WordKey, Answer> = Map() }
  claim every word_key, answer in @by_word { answer.word_key == word_key }

pub Answers is Json

pub fn Answers.new() -> Answers { Answers {} }

// An answer for this very meaning comes before one for the word in any sense.
pub fn Answers.find(self, word_key: WordKey) -> Answer? {
  claim if @by_word.has(word_key) { result == @by_word.get(word_key) }
  claim if not @by_word.has(word_key) { result == @by_word.get(word_key.in_any_sense()) }

  if @by_word.get(word_key) is some(answer) { return answer }
  try @by_word.get(word_key.in_any_sense())
}

// Her answer is found for the word with any capitals, and any punctuation around it.
pub proof fn an_answer_follows_its_word(
  given: Answers,
  writer_id: Int,
  asked: Token,
  later: Token,
  opening: [Char],
  word: Str,
  closing: [Char],
) {
  require later.written.char_list() == opening + word.char_list() + closing
  require opening.all(notes.is_punctuation) and closing.all(notes.is_punctuation)
  require notes.has_plain_ends(word.char_list())
    and unicode.equals_no_case(word, asked.parts().word)

  claim if unicode.equals_no_case(later.sense(), asked.sense()) {
    given.find(key_for(writer_id, later)) == given.find(key_for(writer_id, asked))
  }

  // An answer for any sense follows it to other English too, unless that has its own.
  claim if given.by_word.get(key_for(writer_id, asked).in_any_sense()) is some(answer) {
    given.by_word.has(key_for(writer_id, later)) or given.find(key_for(writer_id, later)) == answer
  }

  notes.punctuation_is_set_apart(later, opening, word, closing)
}

// Her answer is never put to another writer's word, to one with other letters or marks, or to
// other English if she kept it to one meaning.
pub proof fn an_answer_stays_with_its_word(
  given: Answers,
  answer: Answer,
  asked_id: Int,
  asked: Token,
  writer_id: Int,
  later: Token,
) {
  require answer.word_key == key_for(asked_id, asked)
    or answer.word_key == key_for(asked_id, asked).in_any_sense()
  require given.find(key_for(writer_id, later)) == answer

  claim writer_id == asked_id
  claim letters.spelled_out(later.parts().word) == letters.spelled_out(asked.parts().word)
  claim answer.word_key.meaning.is_empty()
    or letters.spelled_out(later.sense()) == letters.spelled_out(asked.sense())

  letters.comparing_keeps_every_mark(later.parts().word, asked.parts().word)
  letters.comparing_keeps_every_mark(later.sense(), asked.sense())
}

// A tone or length mark at a word's end is never taken for punctuation, or for a space.
claim every c: Char {
  if letters.is_mark(c) or letters.is_break(c) {
    not notes.is_punctuation(c) and not notes.is_space(c)
  }
}

pub fn Answers.record(edit self, take answer: Answer) {
  claim @find(answer.word_key) == answer
  claim every other: WordKey {
    other == answer.word_key
      or if (old @by_word).get(other) is some(earlier) and answer.replaces(earlier) {
        not @by_word.has(other)
      } else {
        @by_word.get(other) == (old @by_word).get(other)
      }
  }

  general = answer.word_key.in_any_sense()
  if @by_word.get(general)?.asked_about() == answer.word_key { @by_word.swap_remove(general) }
  @by_word[answer.word_key] = answer
}

pub fn Answers.withdraw(edit self, word_key: WordKey) {
  claim not @by_word.has(word_key)
  claim every other: WordKey {
    other == word_key or @by_word.get(other) == (old @by_word).get(other)
  }

  @by_word.swap_remove(word_key)
}

// Only an `undecided` word is marked, and it has no spelling to show, only choices to offer her.
pub type Verdict = approved(Answer) | suggested(Text) | undecided(choices: List<Text>)

// `from_chart` has the spellings that the rules allow, each once. `precedents` has those that she
// gave to words that look or sound like this one.
pub fn decide(answer: Answer?, from_chart: [Text], precedents: [Text]) -> Verdict {
  claim if answer is some(hers) { result == :approved(hers) }
  claim if answer is none and from_chart.size != 1 { result is :undecided(_) }
  claim if answer is none and from_chart.size == 1 and precedents.all(it => it == from_chart[0]) {
    result == :suggested(from_chart[0])
  }

  // Her name is never put to a spelling that she didn't give.
  claim if result is :approved(shown) { answer == shown }

  // A suggestion never goes out unmarked while anything speaks for another spelling.
  claim if result is :suggested(shown) {
    from_chart.all(it => it == shown) and precedents.all(it => it == shown)
  }

  // She's offered every spelling that was found, and no others.
  claim if result is :undecided(choices) {
    every spelling: Text {
      choices.has(spelling) == (from_chart.has(spelling) or precedents.has(spelling))
    }
  }

  if answer is some(hers) { return :approved(hers) }
  if from_chart is [only] and precedents.all(it => it == only) { return :suggested(only) }
  :undecided(distinct(precedents + from_chart))
}

pub fn distinct(texts: [Text]) -> List<Text> {
  claim every text: Text { result.has(text) == texts.has(text) }

  var kept = List<Text>()
  for text in texts {
    if not kept.has(text) { kept.push(text) }
  }

  kept
}
