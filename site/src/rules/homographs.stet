// Decides when a word may be another one that's written alike. The note under it and the place
// where her answer is filed both go by `Homographs.doubt`.
import ./handout { Passage, Word }
import ./word_keys { WordKey }

// What shows that a word has two meanings: the notes give it two, or she has given it different
// spellings for different English, in any lesson.
type Sign = two_meanings | two_spellings

// The words of some passages that may each really be two, under their `word_alone` keys.
pub type Homographs { signs: Map<WordKey, Sign> }

pub fn Homographs.new(passages: [Passage], spelled_two_ways: Set<WordKey>) -> Homographs {
  claim every passage in passages { has_each(result.signs, passage.words, spelled_two_ways) }

  var first_meanings = Map<WordKey, Text>(), signs = Map<WordKey, Sign>()
  for at, passage in passages {
    for position, word in passage.words {
      invariant every done in passages[..at] { has_each(signs, done.words, spelled_two_ways) }
      invariant has_each(signs, passage.words[..position], spelled_two_ways)

      (word_key, meaning) = (word.word_key.word_alone(), word.word_key.meaning)
      if spelled_two_ways.has(word_key) {
        signs[word_key] = :two_spellings
      } else if not word.token.own_english.is_empty()
          and first_meanings.get_or_insert(word_key, meaning) != meaning {
        signs[word_key] = :two_meanings
      }
    }
  }

  Homographs { signs }
}

spec fn has_each(signs: Map<WordKey, Sign>, words: [Word], spelled_two_ways: Set<WordKey>) -> Bool {
  every word in words {
    if spelled_two_ways.has(word.word_key.word_alone()) { signs.has(word.word_key.word_alone()) }
  }
}

fn Homographs.has(self, word: Word) -> Bool { @signs.has(word.word_key.word_alone()) }

// Why an approved word may not be the one that she was asked about. Her spelling still stands.
pub type Doubt =
  | approved_for(english: Text)
  | two_meanings
  | two_spellings
  | unnoted  // It has two meanings, but this use has no English of its own to point out.

pub fn Homographs.doubt(self, word: Word) -> Doubt? {
  :approved(answer) = try word.verdict else return none
  if answer.is_about(word.word_key) { return none }

  has_own_english = not word.token.own_english.is_empty()
  if has_own_english
      and answer.tokens().first_where(it => not it.own_english.is_empty()) is some(asked) {
    return :approved_for(asked.own_english)
  }

  sign = try @signs.get(word.word_key.word_alone())
  if has_own_english { return :two_meanings }
  if sign == :two_spellings { :two_spellings } else { :unnoted }
}

// Where her answer for a word is filed, or will be. That's usually for any meaning, but a homograph
// gets an answer for each.
pub fn Homographs.filing_key(self, word: Word) -> WordKey {
  if word.verdict is some(:approved(answer)) { return answer.word_key }
  if @has(word) { word.word_key } else { word.word_key.for_any_meaning() }
}

// Where to file an answer for a word that's selected in the notes. If it may be another word than
// the one that she has answered, the new answer goes beside that one and not in its place.
pub fn Homographs.key_to_record(self, word: Word) -> WordKey {
  // Of a word with two meanings, it replaces no answer but one for this very meaning.
  claim if @has(word) and result != word.word_key {
    word.verdict is some(:approved(answer))
      and result == answer.word_key
      and answer.was_given_for(word.word_key)
  }

  if @doubt(word) is none { @filing_key(word) } else { word.word_key }
}
