// The elder's answers, and the rule that puts them before any suggestion.
import json { Json }
import time
import ./letters
import ./notes { Token }
import ./syllabary { Spelling }

// What an answer is filed under. It's made from the word as it was written, marks and all, and
// never from what the mappings or the chart make of it. So no change to those can lose an answer.
// An answer with an empty `meaning` is for the word in any sense.
pub data WordKey is Json { writer_id: Int, word: Text, meaning: Text }

pub fn key_for(writer_id: Int, token: Token) -> WordKey {
  WordKey {
    writer_id,
    word: letters.comparable(token.parts().word),
    meaning: letters.comparable(token.sense()),
  }
}

pub fn WordKey.in_any_sense(self) -> WordKey { WordKey { ..self, meaning: "" } }

pub fn WordKey.id(self) -> Text { "{@writer_id} {@word} {@meaning}" }

// The token is the word that she was asked about, which the word list keeps after its lesson goes.
pub data Answer is Json { word_key: WordKey, token: Token, spelling: Spelling, day: time.Date }

pub type Answers { pub readonly by_word: Map<WordKey, Answer> = Map() }
  claim every word_key, answer in @by_word { answer.word_key == word_key }

pub Answers is Json

pub fn Answers.new() -> Answers { Answers {} }

// An answer for this very meaning comes before one for the word in any sense.
pub fn Answers.find(self, word_key: WordKey) -> Answer? {
  claim if @by_word.has(word_key) { result == @by_word.get(word_key) }
  claim if not @by_word.has(word_key) { result == @by_word.get(word_key.in_any_sense()) }

  if @by_word.get(word_key) is some(answer) { return answer }
  try @by_word.get(word_key.in_any_sense())
}

pub fn Answers.record(edit self, take answer: Answer) {
  claim @find(answer.word_key) == answer
  claim every other: WordKey {
    other == answer.word_key or @by_word.get(other) == (old @by_word).get(other)
  }

  @by_word[answer.word_key] = answer
}

pub fn Answers.withdraw(edit self, word_key: WordKey) {
  claim not @by_word.has(word_key)
  claim every other: WordKey {
    other == word_key or @by_word.get(other) == (old @by_word).get(other)
  }

  @by_word.swap_remove(word_key)
}

// Only an `undecided` word is marked, and it has no spelling to show, only choices to offer her.
pub type Verdict = approved(Answer) | suggested(Text) | undecided(choices: List<Text>)

// `from_chart` has the spellings that the rules allow, each once. `precedents` has those that she
// gave to words that look or sound like this one.
pub fn decide(answer: Answer?, from_chart: [Text], precedents: [Text]) -> Verdict {
  claim if answer is some(hers) { result == :approved(hers) }
  claim if answer is none and from_chart.size != 1 { result is :undecided(_) }
  claim if answer is none and from_chart.size == 1 and precedents.all(it => it == from_chart[0]) {
    result == :suggested(from_chart[0])
  }

  // Her name is never put to a spelling that she didn't give.
  claim if result is :approved(shown) { answer == shown }

  // A suggestion never goes out unmarked while anything speaks for another spelling.
  claim if result is :suggested(shown) {
    from_chart.all(it => it == shown) and precedents.all(it => it == shown)
  }

  // She's offered every spelling that was found, and no others.
  claim if result is :undecided(choices) {
    every spelling: Text {
      choices.has(spelling) == (from_chart.has(spelling) or precedents.has(spelling))
    }
  }

  if answer is some(hers) { return :approved(hers) }
  if from_chart is [only] and precedents.all(it => it == only) { return :suggested(only) }
  :undecided(distinct(precedents + from_chart))
}

pub fn distinct(texts: [Text]) -> List<Text> {
  claim every text: Text { result.has(text) == texts.has(text) }

  var kept = List<Text>()
  for text in texts {
    if not kept.has(text) { kept.push(text) }
  }

  kept
}
