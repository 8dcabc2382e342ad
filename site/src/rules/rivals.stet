// Chooses among the spellings that she gave one word at uses that were once told apart. Each goes
// on standing where she gave it, since no rule may override one of them.
import ./answers { Answers }
import ./letters
import ./one_answer { Answer }
import ./syllabary { Spelling }
import ./tokens { Token }
import ./word_keys { WordKey }

// Her answers, with what it takes to look for one among its rivals. Make it once for many uses.
pub type Lookup { pub readonly answers: Answers, last_rival: Size }
  claim every word_key, _ in @answers.by_word { word_key.rival <= @last_rival }
  claim @last_rival == @answers.last_rival()

pub fn Lookup.new(given: Answers) -> Lookup {
  claim identical(result.answers, given)

  Lookup { answers: given, last_rival: given.last_rival() }
}

// The key by which a use's answer is found. Of rivals, that's the closest one's.
pub fn Lookup.key_for(self, writer_id: Int, token: Token) -> WordKey {
  claim result.as_rival(0) == word_keys.key_for(writer_id, token)

  // A word that any rival answers is never left without an answer.
  claim every rival: Size {
    if @answers.find(result.as_rival(rival)) is not none { @answers.find(result) is not none }
  }

  usual = word_keys.key_for(writer_id, token)
  if @last_rival == 0 { return usual }
  hers = closest(@candidates(usual), token) else return usual
  usual.as_rival(hers.word_key.rival)
}

// Her spelling that a handout prints for this use.
pub fn Lookup.printed(self, writer_id: Int, token: Token) -> Spelling? {
  @answers.find(@key_for(writer_id, token))?.spelling
}

// The other spellings that only the way it's typed, or their order, keeps from this use.
pub fn Lookup.passed_over(self, writer_id: Int, token: Token) -> List<Answer> {
  if @last_rival == 0 { return [] }
  found = @candidates(word_keys.key_for(writer_id, token))
  hers = closest(found, token) else return []
  found.filter(it => {
    it.word_key.rival != hers.word_key.rival
      and it.spelling != hers.spelling
      and (is_for_english_of(it, token) or not is_for_english_of(hers, token))
  })
}

// Whether the spelling is filed under this key, whatever its rival's number.
pub fn Lookup.has_as_any_rival(self, word_key: WordKey, spelling: Spelling) -> Bool {
  claim result == any rival: Size {
    @answers.by_word.get(word_key.as_rival(rival))?.spelling == spelling
  }

  for rival in 0..=@last_rival {
    if @answers.by_word.get(word_key.as_rival(rival))?.spelling == spelling { return true }
  }

  false
}

// Each rival's answer for this meaning, and for any.
fn Lookup.candidates(self, word_key: WordKey) -> List<Answer> {
  claim every answer in result {
    @answers.find(word_key.as_rival(answer.word_key.rival)) is not none
  }

  claim if result.is_empty() {
    every rival in 0..=@last_rival { @answers.find(word_key.as_rival(rival)) is none }
  }

  var found = List<Answer>()
  for rival in 0..=@last_rival {
    invariant if found.is_empty() {
      every done in 0..rival { @answers.find(word_key.as_rival(done)) is none }
    }

    place = word_key.as_rival(rival)
    if @answers.by_word.get(place) is some(kept) { found.push(kept) }
    if @answers.by_word.get(place.for_any_meaning()) is some(general) { found.push(general) }
  }

  found
}

fn closest(found: [Answer], token: Token) -> Answer? {
  claim if result is some(answer) { found.has(answer) } else { found.is_empty() }

  try found.max_by(answer => closeness(answer, token))
}

// Her spelling for this English comes first, and then the one that she gave where it was typed so.
fn closeness(answer: Answer, token: Token) -> (Bool, Bool, Bool, Bool, Int) {
  (
    is_for_english_of(answer, token),
    answer.was_typed_as(token),
    answer.tokens().any(it => letters.is_typed_alike(it.parts().word, token.parts().word)),
    answer.is_kept(),
    -answer.word_key.rival,
  )
}

fn is_for_english_of(answer: Answer, token: Token) -> Bool {
  answer.is_about(answer.word_key.used_as(token))
}
