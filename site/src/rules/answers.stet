// The elder's answers, and the rule that puts them before any suggestion.
import json { Json }
import time
import ./english
import ./letters
import ./punctuation
import ./syllabary { Spelling }
import ./tokens { Token }

// What an answer is filed under. It's made from the word as it was written, marks and all, and
// never from what the mappings or the chart make of it. So no change to those can lose an answer.
// An answer with an empty `meaning` is for any meaning. `rival` is 0, unless she gave
// the word several spellings at uses that were once told apart. Then it numbers them.
pub data WordKey is Json { writer_id: Int, word: Text, meaning: Text, rival: Size = 0 }

pub fn key_for(writer_id: Int, token: Token) -> WordKey {
  claim result.writer_id == writer_id

  WordKey { writer_id, word: letters.comparable(token.parts().word), meaning: token.meaning() }
}

pub fn WordKey.for_any_meaning(self) -> WordKey { WordKey { ..self, meaning: "" } }

// What all of a writer's uses of the word have in common.
pub fn WordKey.word_alone(self) -> WordKey { @for_any_meaning().as_rival(0) }

pub fn WordKey.under(self, writer_id: Int) -> WordKey { WordKey { ..self, writer_id } }

pub fn WordKey.as_rival(self, rival: Size) -> WordKey { WordKey { ..self, rival } }

// The key of one use of this word.
pub fn WordKey.used_as(self, token: Token) -> WordKey {
  key_for(@writer_id, token).as_rival(@rival)
}

pub fn WordKey.id(self) -> Text { "{@writer_id} {@rival} {@word} {@meaning}" }

// The token is the word that she was asked about, which the word list keeps after its lesson goes.
// `later_tokens` has one for each other English, or way of typing it, that she has since
// approved the same spelling for.
pub data Answer is Json {
  word_key: WordKey,
  token: Token,
  spelling: Spelling,
  day: time.Date,
  later_tokens: List<Token> = [],
}

pub fn Answer.tokens(self) -> List<Token> { [@token] + @later_tokens }

pub fn Answer.under(self, writer_id: Int) -> Answer {
  claim every asked: WordKey {
    if asked.writer_id == writer_id {
      result.was_given_for(asked) == @was_given_for(asked.under(@word_key.writer_id))
    }
  }

  Answer { ..self, word_key: @word_key.under(writer_id) }
}

pub fn Answer.is_kept(self) -> Bool { not @word_key.meaning.is_empty() }

// The key of each use that she was asked about.
pub fn Answer.asked_keys(self) -> List<WordKey> {
  claim every asked: WordKey {
    if @was_given_for(asked) { result.has(asked) }
  }

  @tokens().map(token => @word_key.used_as(token))
}

// The key of the use that she was first asked about, even if her answer is for any meaning.
pub fn Answer.asked_about(self) -> WordKey { @word_key.used_as(@token) }

// Whether she was asked about the word with this meaning, at first or later.
pub spec fn Answer.was_given_for(self, word_key: WordKey) -> Bool {
  opaque
  @key_of(@token) == word_key or any token in @later_tokens { @key_of(token) == word_key }
}

// This is never none. It's optional so that a proof needn't show that it returns.
pub fn Answer.key_of(self, token: Token) -> WordKey? { @word_key.used_as(token) }

pub fn Answer.is_about(self, word_key: WordKey) -> Bool {
  claim result == @was_given_for(word_key)

  @tokens().any(token => @key_of(token) == word_key)
}

// Whether she was asked about this word and English just as they're typed, but for capitals.
pub fn Answer.was_typed_as(self, token: Token) -> Bool {
  @tokens().any(it => it.is_typed_like(token))
}

// The uses that she was asked about, apart from those with this meaning.
pub fn Answer.tokens_besides(self, word_key: WordKey) -> List<Token> {
  claim every asked: WordKey {
    if asked != word_key and @was_given_for(asked) { not result.is_empty() }
  }

  @tokens().filter(token => @key_of(token) != word_key)
}

// What's left of an answer once this meaning has one of its own.
fn Answer.without(self, word_key: WordKey) -> Answer? {
  claim (result is none) == @tokens_besides(word_key).is_empty()
  claim if result is some(rest) {
    rest.word_key == @word_key and rest.spelling == @spelling and every asked: WordKey {
      rest.was_given_for(asked) == (@was_given_for(asked) and asked != word_key)
    }
  }

  left = @tokens_besides(word_key)
  Answer { ..self, token: try left.first(), later_tokens: left[1..].list() }
}

// The answer once she has approved its spelling again, perhaps for other English.
fn Answer.confirmed_by(self, later: Answer) -> Answer {
  proved require later.word_key == @word_key
  claim result.word_key == @word_key and result.spelling == @spelling and result.day == later.day
  claim result.token == @token
  claim every asked: WordKey {
    result.was_given_for(asked) == (@was_given_for(asked) or asked == later.asked_about())
  }

  is_known = @is_about(later.asked_about()) and @was_typed_as(later.token)
  if is_known { return Answer { ..self, day: later.day } }
  Answer { ..self, day: later.day, later_tokens: @later_tokens + [later.token] }
}

// What's left of an answer without these meanings.
pub fn Answer.apart_from(self, asked_keys: [WordKey]) -> Answer? {
  claim if result is some(rest) { rest.word_key == @word_key and rest.spelling == @spelling }
  claim every asked: WordKey {
    if @was_given_for(asked) and not asked_keys.has(asked) {
      result is some(rest) and rest.was_given_for(asked)
    }
  }

  left = @tokens().filter(token => not asked_keys.has(@word_key.used_as(token)))
  prove every asked: WordKey {
    if @was_given_for(asked) and not asked_keys.has(asked) {
      any token in left { @key_of(token) == asked }
    }
  }

  rest = Answer { ..self, token: try left.first(), later_tokens: left[1..].list() }
  prove every token in left {
    if @key_of(token) is some(asked) { rest.was_given_for(asked) }
  }

  rest
}

// An answer for any meaning, kept to one that it was given for.
pub fn Answer.kept_to(self, word_key: WordKey) -> Answer {
  token = @tokens().first_where(it => @key_of(it) == word_key) else @token
  Answer { ..self, word_key, token, later_tokens: [] }
}

// One answer with all the English of both, and the later date.
pub fn Answer.merged_with(self, other: Answer) -> Answer {
  claim result.word_key == @word_key and result.spelling == @spelling
  claim every asked: WordKey {
    if @was_given_for(asked) { result.was_given_for(asked) }
  }

  claim if other.word_key == @word_key {
    every asked: WordKey {
      if other.was_given_for(asked) { result.was_given_for(asked) }
    }
  }

  var merged = Answer { ..self, day: if @day < other.day { other.day } else { @day } }
  tokens = other.tokens()
  for at, token in tokens {
    invariant every asked: WordKey {
      if @was_given_for(asked) { merged.was_given_for(asked) }
    }

    invariant every done in tokens[..at] {
      if @key_of(done) is some(asked) { merged.was_given_for(asked) }
    }

    spec before = merged
    if not merged.is_about(@word_key.used_as(token)) { merged.later_tokens.push(token) }
    prove every asked: WordKey {
      if before.was_given_for(asked) or @key_of(token) == asked { merged.was_given_for(asked) }
    }
  }

  merged
}

// An answer changes one that's filed in the same place. If it's kept to one meaning, it also takes
// that meaning from an answer for any meaning that she gave when asked about it.
pub spec fn Answer.changes(self, earlier: Answer) -> Bool {
  earlier.word_key == @word_key
    or (earlier.word_key == @word_key.for_any_meaning() and earlier.was_given_for(@word_key))
}

// The later answer would replace another spelling, which she gave for other English.
pub data Clash { earlier: Answer, later: Answer }

pub type Answers { pub readonly by_word: Map<WordKey, Answer> = Map() }
  claim every word_key, answer in @by_word { answer.word_key == word_key }

pub Answers is Json

pub fn Answers.new() -> Answers { Answers {} }

pub fn Answers.last_rival(self) -> Size {
  claim every word_key, _ in @by_word { word_key.rival <= result }

  @by_word.map((word_key, _) => word_key.rival).max() else 0
}

// All the answers for each writer's word, under its `word_alone` key.
pub fn Answers.grouped(self) -> Map<WordKey, List<Answer>> {
  claim every word_key, answer in @by_word {
    result.get(word_key.word_alone()) is some(group) and group.has(answer)
  }

  claim every word, group in result {
    every it in group {
      @by_word.get(it.word_key) == it and it.word_key.word_alone() == word
    }
  }

  var groups = Map<WordKey, List<Answer>>()
  for word_key, answer in @by_word {
    invariant every done, it in @by_word {
      _rest.has(done) or (groups.get(done.word_alone()) is some(group) and group.has(it))
    }

    groups.get_or_insert(word_key.word_alone(), []).push(answer)
  }

  groups
}

// The answers for all but these words, which are under their `word_alone` keys.
pub fn Answers.without_words(self, words: Set<WordKey>) -> Answers {
  claim every it: WordKey {
    result.by_word.get(it) == if words.has(it.word_alone()) { none } else { @by_word.get(it) }
  }

  var rest = copy self
  rest.by_word.retain((word_key, _) => not words.has(word_key.word_alone()))
  rest
}

// The words that she has given different spellings for different English.
pub fn Answers.spelled_two_ways(self) -> Set<WordKey> {
  claim every _, a in @by_word {
    every _, b in @by_word {
      if a.word_key.word_alone() == b.word_key.word_alone()
          and a.spelling != b.spelling
          and has_other_english(a, b) {
        result.has(a.word_key.word_alone())
      }
    }
  }

  var found = Set<WordKey>()
  groups = @grouped()
  for word, given in groups {
    invariant every done, group in groups {
      _rest.has(done) or found.has(done) or every a in group {
        every b in group { a.spelling == b.spelling or not has_other_english(a, b) }
      }
    }

    if given.any(a => given.any(b => a.spelling != b.spelling and has_other_english(a, b))) {
      found.add(word)
    }
  }

  found
}

fn has_other_english(a: Answer, b: Answer) -> Bool {
  a.tokens().any(one => b.tokens().any(other => one.meaning() != other.meaning()))
}

// Whether the spelling is filed under this key, whatever its number up to `last`.
pub fn Answers.has_as_any_rival(self, word_key: WordKey, spelling: Spelling, last: Size) -> Bool {
  claim result
    == any rival in 0..=last { @by_word.get(word_key.as_rival(rival))?.spelling == spelling }

  for rival in 0..=last {
    if @by_word.get(word_key.as_rival(rival))?.spelling == spelling { return true }
  }

  false
}

// An answer for this very meaning comes before one for any meaning.
pub fn Answers.find(self, word_key: WordKey) -> Answer? {
  claim if @by_word.has(word_key) { result == @by_word.get(word_key) }
  claim if not @by_word.has(word_key) { result == @by_word.get(word_key.for_any_meaning()) }

  if @by_word.get(word_key) is some(answer) { return answer }
  try @by_word.get(word_key.for_any_meaning())
}

// Whether the answer is filed under this meaning, or she was asked about it.
pub spec fn Answer.is_for(self, word_key: WordKey) -> Bool {
  @word_key == word_key or @was_given_for(word_key)
}

// The spelling that's hers for this very English, and not just for any meaning.
pub spec fn Answers.spelling_for(self, word_key: WordKey) -> Spelling? {
  hers = @by_word.get(word_key) else try @by_word.get(word_key.for_any_meaning())
  if not word_key.meaning.is_empty() and hers.is_for(word_key) { hers.spelling } else { none }
}

// Whether the writer's word has this spelling, for this meaning or for any.
pub spec fn Answers.has_spelling(self, word_key: WordKey, spelling: Spelling) -> Bool {
  @by_word.get(word_key)?.spelling == spelling
    or @by_word.get(word_key.for_any_meaning())?.spelling == spelling
}

// The answer that's found, unless it's for any meaning and she was never asked about this one.
pub fn Answers.given_for(self, word_key: WordKey) -> Answer? {
  claim result
    == if @find(word_key) is some(hers) and hers.is_for(word_key) { some(hers) } else { none }

  found = try @find(word_key)
  if found.word_key == word_key or found.is_about(word_key) { found } else { none }
}

// Whether there's another spelling in this answer's place, or for an English that it was given for.
pub fn Answers.contradicts(self, answer: Answer) -> Bool {
  claim if @by_word.get(answer.word_key) is some(other) and other.spelling != answer.spelling {
    result
  }

  ([answer.word_key] + answer.asked_keys()).any(word_key => {
    @given_for(word_key) is some(other) and other.spelling != answer.spelling
  })
}

// Her answer is found for the word with any capitals, any shape of apostrophe, and any punctuation
// around it but a bracket that pairs with one inside.
pub proof fn an_answer_follows_its_word(
  given: Answers,
  writer_id: Int,
  asked: Token,
  later: Token,
  opening: [Char],
  word: Str,
  closing: [Char],
  rival: Size,
) {
  require later.written.char_list() == opening + word.char_list() + closing
  require opening.all(punctuation.is_punctuation) and closing.all(punctuation.is_punctuation)
  require punctuation.keeps_to_itself(
    later.written.char_list(),
    opening.size,
    opening.size + word.char_list().size,
  )
  require punctuation.has_plain_ends(word.char_list())
    and letters.plain(word) == letters.plain(asked.parts().word)

  claim if letters.plain(english.tidied(later.english()))
      == letters.plain(english.tidied(asked.english())) {
    given.find(key_for(writer_id, later).as_rival(rival))
      == given.find(key_for(writer_id, asked).as_rival(rival))
  }

  // An answer for any meaning follows it to other English too, unless that has its own.
  claim if given.by_word.get(key_for(writer_id, asked).as_rival(rival).for_any_meaning())
      is some(answer) {
    given.by_word.has(key_for(writer_id, later).as_rival(rival))
      or given.find(key_for(writer_id, later).as_rival(rival)) == answer
  }

  punctuation.punctuation_is_set_apart(later.written, opening, word, closing)
}

// Her answer is never put to another writer's word, to one with other letters or marks, or to
// other English if she kept it to one meaning.
pub proof fn an_answer_stays_with_its_word(
  given: Answers,
  answer: Answer,
  asked_id: Int,
  asked: Token,
  writer_id: Int,
  later: Token,
  rival: Size,
) {
  require answer.word_key == key_for(asked_id, asked).as_rival(rival)
    or answer.word_key == key_for(asked_id, asked).as_rival(rival).for_any_meaning()
  require given.find(key_for(writer_id, later).as_rival(rival)) == answer

  claim writer_id == asked_id
  claim letters.spelled_out(later.parts().word) == letters.spelled_out(asked.parts().word)
  claim answer.word_key.meaning.is_empty()
    or letters.spelled_out(english.tidied(later.english()))
      == letters.spelled_out(english.tidied(asked.english()))

  letters.comparing_keeps_every_mark(later.parts().word, asked.parts().word)
  letters.comparing_keeps_every_mark(
    english.tidied(later.english()),
    english.tidied(asked.english()),
  )
}

pub fn Answers.clash(self, later: Answer) -> Clash? {
  asked = later.asked_about()
  earlier = try @by_word.get(later.word_key)
  if earlier.spelling == later.spelling or earlier.tokens_besides(asked).is_empty() { return none }
  Clash { earlier, later }
}

pub fn Answers.record(edit self, answer: Answer) {
  claim @by_word.get(answer.word_key) is some(now)
    and now.spelling == answer.spelling
    and now.day == answer.day
    and if answer.asked_about() returns asked { now.was_given_for(asked) }

  // Approving the same spelling again loses none of the English that it was given for.
  claim if (old @by_word).get(answer.word_key) is some(earlier)
      and earlier.spelling == answer.spelling {
    @by_word.get(answer.word_key) is some(now)
      and now.token == earlier.token
      and every asked: WordKey {
        if earlier.was_given_for(asked) { now.was_given_for(asked) }
      }
  }

  claim every other: WordKey {
    other == answer.word_key
      or if (old @by_word).get(other) is some(earlier) and answer.changes(earlier) {
        @by_word.get(other) == earlier.without(answer.word_key)
      } else {
        @by_word.get(other) == (old @by_word).get(other)
      }
  }

  recorded = match @by_word.get(answer.word_key) {
    some(earlier) if earlier.spelling == answer.spelling => earlier.confirmed_by(answer)
    else => answer
  }

  general = answer.word_key.for_any_meaning()
  if @by_word.get(general) is some(wider) and wider.is_about(answer.word_key) {
    match wider.without(answer.word_key) {
      some(rest) => @by_word[general] = rest
      none => @by_word.swap_remove(general)
    }
  }

  @by_word[answer.word_key] = recorded
}

pub fn Answers.withdraw(edit self, word_key: WordKey) {
  claim not @by_word.has(word_key)
  claim every other: WordKey {
    other == word_key or @by_word.get(other) == (old @by_word).get(other)
  }

  @by_word.swap_remove(word_key)
}

// Keeps her answer for any meaning to one that it was given for. For its others, it stays as it
// was.
pub fn Answers.narrow(edit self, word_key: WordKey) {
  claim every it: WordKey { @spelling_for(it) == (old self).spelling_for(it) }
  claim every it, answer in @by_word { (old self).has_spelling(it, answer.spelling) }
  claim every it: WordKey {
    it.for_any_meaning() == word_key.for_any_meaning() or @by_word.get(it) == (old @by_word).get(it)
  }

  hers = @given_for(word_key) else return
  if hers.word_key == word_key { return }
  match hers.without(word_key) {
    some(rest) => @put(rest)
    none => @withdraw(hers.word_key)
  }

  @put(hers.kept_to(word_key))
}

// Files an answer as it is, and leaves every other alone.
pub fn Answers.put(edit self, answer: Answer) { @by_word[answer.word_key] = answer }

// Gives a writer just the answers that `source` has for its writer `source_id`.
pub fn Answers.copy_writer(edit self, writer_id: Int, source: Answers, source_id: Int) {
  claim every word_key: WordKey {
    @by_word.get(word_key)
      == if word_key.writer_id == writer_id {
        source.by_word.get(word_key.under(source_id)).map(it => it.under(writer_id))
      } else {
        (old @by_word).get(word_key)
      }
  }

  claim every word_key: WordKey {
    @spelling_for(word_key)
      == if word_key.writer_id == writer_id {
        source.spelling_for(word_key.under(source_id))
      } else {
        (old self).spelling_for(word_key)
      }
  }

  @by_word.retain((word_key, _) => {
    word_key.writer_id != writer_id or source.by_word.has(word_key.under(source_id))
  })

  for word_key, answer in source.by_word {
    invariant every it: WordKey {
      if it.writer_id != writer_id {
        @by_word.get(it) == (old @by_word).get(it)
      } else if source.by_word.get(it.under(source_id)) is some(from) {
        _rest.has(it.under(source_id)) or @by_word.get(it) == from.under(writer_id)
      } else {
        not @by_word.has(it)
      }
    }

    if word_key.writer_id == source_id { @put(answer.under(writer_id)) }
  }
}

// Only an `undecided` word is marked, and it has no spelling to show, only choices to offer her.
pub type Verdict = approved(Answer) | suggested(Text) | undecided(choices: List<Text>)

// `from_chart` has the spellings that the rules allow, each once. `precedents` has those that she
// gave to words that look or sound like this one.
pub fn decide(answer: Answer?, from_chart: [Text], precedents: [Text]) -> Verdict {
  claim if answer is some(hers) { result == :approved(hers) }
  claim if answer is none and from_chart.size != 1 { result is :undecided(_) }
  claim if answer is none and from_chart.size == 1 and precedents.all(it => it == from_chart[0]) {
    result == :suggested(from_chart[0])
  }

  // Her name is never put to a spelling that she didn't give.
  claim if result is :approved(shown) { answer == shown }

  // A suggestion never goes out unmarked while anything speaks for another spelling.
  claim if result is :suggested(shown) {
    from_chart.all(it => it == shown) and precedents.all(it => it == shown)
  }

  // She's offered every spelling that was found, and no others.
  claim if result is :undecided(choices) {
    every spelling: Text {
      choices.has(spelling) == (from_chart.has(spelling) or precedents.has(spelling))
    }
  }

  if answer is some(hers) { return :approved(hers) }
  if from_chart is [only] and precedents.all(it => it == only) { return :suggested(only) }
  :undecided(distinct(precedents + from_chart))
}

pub fn distinct(texts: [Text]) -> List<Text> {
  claim every text: Text { result.has(text) == texts.has(text) }

  var kept = List<Text>()
  for text in texts {
    if not kept.has(text) { kept.push(text) }
  }

  kept
}
