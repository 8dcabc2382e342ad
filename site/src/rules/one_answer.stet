// One spelling that the elder approved, with each use that she was asked about.
import json { Json }
import time
import ./syllabary { Spelling }
import ./tokens { Token }
import ./word_keys { WordKey }

// The token is the word that she was asked about, which the word list keeps after its lesson goes.
// `later_tokens` has one for each other English, or way of typing it, that she has since
// approved the same spelling for.
pub data Answer is Json {
  word_key: WordKey,
  token: Token,
  spelling: Spelling,
  day: time.Date,
  later_tokens: List<Token> = [],
}

pub fn Answer.tokens(self) -> List<Token> { [@token] + @later_tokens }

pub fn Answer.under(self, writer_id: Int) -> Answer {
  claim every asked: WordKey {
    if asked.writer_id == writer_id {
      result.was_given_for(asked) == @was_given_for(asked.under(@word_key.writer_id))
    }
  }

  Answer { ..self, word_key: @word_key.under(writer_id) }
}

pub fn Answer.is_kept(self) -> Bool { not @word_key.meaning.is_empty() }

// The key of each use that she was asked about.
pub fn Answer.asked_keys(self) -> List<WordKey> {
  claim every asked: WordKey {
    if @was_given_for(asked) { result.has(asked) }
  }

  @tokens().map(token => @word_key.used_as(token))
}

// The key of the use that she was first asked about, even if her answer is for any meaning.
pub fn Answer.asked_about(self) -> WordKey { @word_key.used_as(@token) }

// Whether she was asked about the word with this meaning, at first or later.
pub spec fn Answer.was_given_for(self, word_key: WordKey) -> Bool {
  opaque
  @key_of(@token) == word_key or any token in @later_tokens { @key_of(token) == word_key }
}

// Whether the answer is filed under this meaning, or she was asked about it.
pub spec fn Answer.is_for(self, word_key: WordKey) -> Bool {
  @word_key == word_key or @was_given_for(word_key)
}

// This is never none. It's optional so that a proof needn't show that it returns.
pub fn Answer.key_of(self, token: Token) -> WordKey? { @word_key.used_as(token) }

pub fn Answer.is_about(self, word_key: WordKey) -> Bool {
  claim result == @was_given_for(word_key)

  @tokens().any(token => @key_of(token) == word_key)
}

// Whether she was asked about this word and English just as they're typed, but for capitals.
pub fn Answer.was_typed_as(self, token: Token) -> Bool {
  @tokens().any(it => it.is_typed_like(token))
}

// The uses that she was asked about, apart from those with this meaning.
pub fn Answer.tokens_besides(self, word_key: WordKey) -> List<Token> {
  claim every asked: WordKey {
    if asked != word_key and @was_given_for(asked) { not result.is_empty() }
  }

  @tokens().filter(token => @key_of(token) != word_key)
}

// What's left of an answer once this meaning has one of its own.
pub fn Answer.without(self, word_key: WordKey) -> Answer? {
  claim (result is none) == @tokens_besides(word_key).is_empty()
  claim if result is some(rest) {
    rest.word_key == @word_key and rest.spelling == @spelling and every asked: WordKey {
      rest.was_given_for(asked) == (@was_given_for(asked) and asked != word_key)
    }
  }

  left = @tokens_besides(word_key)
  Answer { ..self, token: try left.first(), later_tokens: left[1..].list() }
}

// The answer once she has approved its spelling again, perhaps for other English.
pub fn Answer.confirmed_by(self, later: Answer) -> Answer {
  proved require later.word_key == @word_key
  claim result.word_key == @word_key and result.spelling == @spelling and result.day == later.day
  claim result.token == @token
  claim every asked: WordKey {
    result.was_given_for(asked) == (@was_given_for(asked) or asked == later.asked_about())
  }

  is_known = @is_about(later.asked_about()) and @was_typed_as(later.token)
  if is_known { return Answer { ..self, day: later.day } }
  Answer { ..self, day: later.day, later_tokens: @later_tokens + [later.token] }
}

// What's left of an answer without these meanings.
pub fn Answer.apart_from(self, asked_keys: [WordKey]) -> Answer? {
  claim if result is some(rest) { rest.word_key == @word_key and rest.spelling == @spelling }
  claim every asked: WordKey {
    if @was_given_for(asked) and not asked_keys.has(asked) {
      result is some(rest) and rest.was_given_for(asked)
    }
  }

  left = @tokens().filter(token => not asked_keys.has(@word_key.used_as(token)))
  prove every asked: WordKey {
    if @was_given_for(asked) and not asked_keys.has(asked) {
      any token in left { @key_of(token) == asked }
    }
  }

  rest = Answer { ..self, token: try left.first(), later_tokens: left[1..].list() }
  prove every token in left {
    if @key_of(token) is some(asked) { rest.was_given_for(asked) }
  }

  rest
}

// An answer for any meaning, kept to one that it was given for.
pub fn Answer.kept_to(self, word_key: WordKey) -> Answer {
  token = @tokens().first_where(it => @key_of(it) == word_key) else @token
  Answer { ..self, word_key, token, later_tokens: [] }
}

// One answer with all the English of both, and the later date.
pub fn Answer.merged_with(self, other: Answer) -> Answer {
  claim result.word_key == @word_key and result.spelling == @spelling
  claim every asked: WordKey {
    if @was_given_for(asked) { result.was_given_for(asked) }
  }

  claim if other.word_key == @word_key {
    every asked: WordKey {
      if other.was_given_for(asked) { result.was_given_for(asked) }
    }
  }

  var merged = Answer { ..self, day: if @day < other.day { other.day } else { @day } }
  tokens = other.tokens()
  for at, token in tokens {
    invariant every asked: WordKey {
      if @was_given_for(asked) { merged.was_given_for(asked) }
    }

    invariant every done in tokens[..at] {
      if @key_of(done) is some(asked) { merged.was_given_for(asked) }
    }

    spec before = merged
    if not merged.is_about(@word_key.used_as(token)) { merged.later_tokens.push(token) }
    prove every asked: WordKey {
      if before.was_given_for(asked) or @key_of(token) == asked { merged.was_given_for(asked) }
    }
  }

  merged
}

// An answer changes one that's filed in the same place. If it's kept to one meaning, it also takes
// that meaning from an answer for any meaning that she gave when asked about it.
pub spec fn Answer.changes(self, earlier: Answer) -> Bool {
  earlier.word_key == @word_key
    or (earlier.word_key == @word_key.for_any_meaning() and earlier.was_given_for(@word_key))
}
