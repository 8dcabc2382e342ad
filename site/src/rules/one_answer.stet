// One spelling that the elder approved, with each use that she was asked about.
import json { Json }
import time
import ./syllabary { Spelling }
import ./tokens { Token }
import ./word_keys { WordKey }

// The token is the word that she was asked about, which the word list keeps after its lesson goes.
// `later_tokens` has one for each other English, or way of typing it, that she has since
// approved the same spelling for.
pub data Answer is Json {
  word_key: WordKey,
  token: Token,
  spelling: Spelling,
  day: time.Date,
  later_tokens: List<Token> = [],
}

pub fn Answer.tokens(self) -> List<Token> { [@token] + @later_tokens }

pub fn Answer.under(self, writer_id: Int) -> Answer {
  claim every asked: WordKey {
    if asked.writer_id == writer_id {
      result.was_given_for(asked) == @was_given_for(asked.under(@word_key.writer_id))
    }
  }

  Answer { ..self, word_key: @word_key.under(writer_id) }
}

// Whether it's for just one meaning, and not for any.
pub fn Answer.is_kept(self) -> Bool { not @word_key.meaning.is_empty() }

// The key of each use that she was asked about.
pub fn Answer.asked_keys(self) -> List<WordKey> {
  claim every asked: WordKey {
    if @was_given_for(asked) { result.has(asked) }
  }

  @tokens().map(token => @word_key.used_as(token))
}

// The key of the use that she was first asked about, even if her answer is for any meaning.
pub fn Answer.asked_about(self) -> WordKey { @word_key.used_as(@token) }

// Whether she was asked about the word with this meaning, at first or later.
pub spec fn Answer.was_given_for(self, word_key: WordKey) -> Bool {
  opaque
  @key_of(@token) == word_key or any token in @later_tokens { @key_of(token) == word_key }
}

// Whether the answer is filed under this meaning, or she was asked about it.
pub spec fn Answer.is_for(self, word_key: WordKey) -> Bool {
  @word_key == word_key or @was_given_for(word_key)
}

// This is never none. It's optional so that a proof needn't show that it returns.
pub fn Answer.key_of(self, token: Token) -> WordKey? { @word_key.used_as(token) }

pub fn Answer.is_about(self, word_key: WordKey) -> Bool {
  claim result == @was_given_for(word_key)

  @tokens().any(token => @key_of(token) == word_key)
}

// Whether she was asked about this word and English just as they're typed, but for capitals.
pub fn Answer.was_typed_as(self, token: Token) -> Bool {
  @tokens().any(it => it.is_typed_like(token))
}

// The uses that she was asked about, apart from those with these meanings.
pub fn Answer.tokens_besides(self, left_out: [WordKey]) -> List<Token> {
  claim every asked: WordKey {
    if @was_given_for(asked) and not left_out.has(asked) { not result.is_empty() }
  }

  @tokens().filter(token => not left_out.has(@word_key.used_as(token)))
}

// What's left of an answer without these meanings.
pub fn Answer.without(self, left_out: [WordKey]) -> Answer? {
  claim (result is none) == @tokens_besides(left_out).is_empty()
  claim if result is some(rest) {
    rest.word_key == @word_key and rest.spelling == @spelling and every asked: WordKey {
      rest.was_given_for(asked) == (@was_given_for(asked) and not left_out.has(asked))
    }
  }

  left = @tokens_besides(left_out)
  Answer { ..self, token: try left.first(), later_tokens: left[1..].list() }
}

// An answer for any meaning, kept to one that it was given for.
pub fn Answer.kept_to(self, word_key: WordKey) -> Answer {
  token = @tokens().first_where(it => @key_of(it) == word_key) else @token
  Answer { ..self, word_key, token, later_tokens: [] }
}

// When two answers with one spelling become one: as she approves it again, as a backup is joined,
// or as old answers are filed again.
pub type Merge = approving | joining | refiling

// Whether a merge adds this use of the other answer's. How a use was typed chooses between rivals,
// so it counts everywhere but in a join, which leaves rivals alone.
fn Answer.gains(self, token: Token, merge: Merge) -> Bool {
  match merge {
    :joining => not @is_about(@word_key.used_as(token))
    :approving => not @is_about(@word_key.used_as(token)) or not @was_typed_as(token)
    :refiling => true
  }
}

// One answer with all the English of both. It has the later date, unless she has just approved it.
pub fn Answer.merged_with(self, other: Answer, merge: Merge) -> Answer {
  proved require if merge == :approving { other.word_key == @word_key }
  proved require if merge == :refiling { other.spelling == @spelling }
  claim result.word_key == @word_key and result.spelling == @spelling and result.token == @token
  claim if merge == :approving { result.day == other.day }
  claim if merge == :refiling { result.later_tokens == @later_tokens + other.tokens() }
  claim every asked: WordKey {
    if @was_given_for(asked) { result.was_given_for(asked) }
  }

  claim if other.word_key == @word_key {
    every asked: WordKey {
      result.was_given_for(asked) == (@was_given_for(asked) or other.was_given_for(asked))
    }
  }

  day = if merge == :approving or @day < other.day { other.day } else { @day }
  var merged = Answer { ..self, day }
  tokens = other.tokens()
  for at, token in tokens {
    invariant if merge == :refiling { merged.later_tokens == @later_tokens + tokens[..at] }
    invariant every asked: WordKey {
      merged.was_given_for(asked)
        == (@was_given_for(asked) or any done in tokens[..at] { @key_of(done) == asked })
    }

    spec before = merged
    if merged.gains(token, merge) { merged.later_tokens.push(token) }
    prove every asked: WordKey {
      merged.was_given_for(asked) == (before.was_given_for(asked) or @key_of(token) == asked)
    }
  }

  merged
}

// An answer changes one that's filed in the same place. If it's kept to one meaning, it also takes
// that meaning from an answer for any meaning that she gave when asked about it.
pub spec fn Answer.changes(self, earlier: Answer) -> Bool {
  earlier.word_key == @word_key
    or (earlier.word_key == @word_key.for_any_meaning() and earlier.was_given_for(@word_key))
}
