// All of the elder's answers, and how one is found, recorded and withdrawn.
import json { Json }
import ./english
import ./letters
import ./one_answer { Answer }
import ./punctuation
import ./syllabary { Spelling }
import ./tokens { Token }
import ./word_keys { WordKey, key_for }

part proofs/answers

// The later answer would replace another spelling, which she gave for other English.
pub data Clash { earlier: Answer, later: Answer }

pub type Answers { pub readonly by_word: Map<WordKey, Answer> = Map() }
  claim every word_key, answer in @by_word { answer.word_key == word_key }

pub Answers is Json

pub fn Answers.new() -> Answers { Answers {} }

pub fn Answers.last_rival(self) -> Size {
  claim every word_key, _ in @by_word { word_key.rival <= result }

  @by_word.map((word_key, _) => word_key.rival).max() else 0
}

// All the answers for each writer's word, under its `word_alone` key.
pub fn Answers.grouped(self) -> Map<WordKey, List<Answer>> {
  claim every word_key, answer in @by_word {
    result.get(word_key.word_alone()) is some(group) and group.has(answer)
  }

  claim every word, group in result {
    every it in group {
      @by_word.get(it.word_key) == it and it.word_key.word_alone() == word
    }
  }

  var groups = Map<WordKey, List<Answer>>()
  for word_key, answer in @by_word {
    invariant every done, it in @by_word {
      _rest.has(done) or (groups.get(done.word_alone()) is some(group) and group.has(it))
    }

    groups.get_or_insert(word_key.word_alone(), []).push(answer)
  }

  groups
}

// The answers for all but these words, which are under their `word_alone` keys.
pub fn Answers.without_words(self, words: Set<WordKey>) -> Answers {
  claim every it: WordKey {
    result.by_word.get(it) == if words.has(it.word_alone()) { none } else { @by_word.get(it) }
  }

  var rest = copy self
  rest.by_word.retain((word_key, _) => not words.has(word_key.word_alone()))
  rest
}

// The words that she has given different spellings for different English.
pub fn Answers.spelled_two_ways(self) -> Set<WordKey> {
  claim every _, a in @by_word {
    every _, b in @by_word {
      if a.word_key.word_alone() == b.word_key.word_alone()
          and a.spelling != b.spelling
          and has_other_english(a, b) {
        result.has(a.word_key.word_alone())
      }
    }
  }

  var found = Set<WordKey>()
  groups = @grouped()
  for word, given in groups {
    invariant every done, group in groups {
      _rest.has(done) or found.has(done) or every a in group {
        every b in group { a.spelling == b.spelling or not has_other_english(a, b) }
      }
    }

    if given.any(a => given.any(b => a.spelling != b.spelling and has_other_english(a, b))) {
      found.add(word)
    }
  }

  found
}

fn has_other_english(a: Answer, b: Answer) -> Bool {
  a.tokens().any(one => b.tokens().any(other => one.meaning() != other.meaning()))
}

// An answer for this very meaning comes before one for any meaning.
pub fn Answers.find(self, word_key: WordKey) -> Answer? {
  claim if @by_word.has(word_key) { result == @by_word.get(word_key) }
  claim if not @by_word.has(word_key) { result == @by_word.get(word_key.for_any_meaning()) }

  if @by_word.get(word_key) is some(answer) { return answer }
  try @by_word.get(word_key.for_any_meaning())
}

// The spelling that's hers for this very English, and not just for any meaning.
pub spec fn Answers.spelling_for(self, word_key: WordKey) -> Spelling? {
  hers = @by_word.get(word_key) else try @by_word.get(word_key.for_any_meaning())
  if not word_key.meaning.is_empty() and hers.is_for(word_key) { hers.spelling } else { none }
}

// Whether the writer's word has this spelling, for this meaning or for any.
pub spec fn Answers.has_spelling(self, word_key: WordKey, spelling: Spelling) -> Bool {
  @by_word.get(word_key)?.spelling == spelling
    or @by_word.get(word_key.for_any_meaning())?.spelling == spelling
}

// The answer that's found, unless it's for any meaning and she was never asked about this one.
pub fn Answers.given_for(self, word_key: WordKey) -> Answer? {
  claim result
    == if @find(word_key) is some(hers) and hers.is_for(word_key) { some(hers) } else { none }

  found = try @find(word_key)
  if found.word_key == word_key or found.is_about(word_key) { found } else { none }
}

// Whether there's another spelling in this answer's place, or for an English that it was given for.
pub fn Answers.contradicts(self, answer: Answer) -> Bool {
  claim if @by_word.get(answer.word_key) is some(other) and other.spelling != answer.spelling {
    result
  }

  ([answer.word_key] + answer.asked_keys()).any(word_key => {
    @given_for(word_key) is some(other) and other.spelling != answer.spelling
  })
}

pub fn Answers.clash(self, later: Answer) -> Clash? {
  asked = later.asked_about()
  earlier = try @by_word.get(later.word_key)
  if earlier.spelling == later.spelling or earlier.tokens_besides([asked]).is_empty() {
    return none
  }

  Clash { earlier, later }
}

pub fn Answers.record(edit self, answer: Answer) {
  claim @by_word.get(answer.word_key) is some(now)
    and now.spelling == answer.spelling
    and now.day == answer.day
    and if answer.asked_about() returns asked { now.was_given_for(asked) }

  // Approving the same spelling again loses none of the English that it was given for.
  claim if (old @by_word).get(answer.word_key) is some(earlier)
      and earlier.spelling == answer.spelling {
    @by_word.get(answer.word_key) is some(now)
      and now.token == earlier.token
      and every asked: WordKey {
        if earlier.was_given_for(asked) { now.was_given_for(asked) }
      }
  }

  claim every other: WordKey {
    other == answer.word_key
      or if (old @by_word).get(other) is some(earlier) and answer.changes(earlier) {
        @by_word.get(other) == earlier.without([answer.word_key])
      } else {
        @by_word.get(other) == (old @by_word).get(other)
      }
  }

  recorded = match @by_word.get(answer.word_key) {
    some(earlier) if earlier.spelling == answer.spelling => earlier.merged_with(answer, :approving)
    else => answer
  }

  general = answer.word_key.for_any_meaning()
  if @by_word.get(general) is some(wider) and wider.is_about(answer.word_key) {
    match wider.without([answer.word_key]) {
      some(rest) => @by_word[general] = rest
      none => @by_word.swap_remove(general)
    }
  }

  @by_word[answer.word_key] = recorded
}

pub fn Answers.withdraw(edit self, word_key: WordKey) {
  claim not @by_word.has(word_key)
  claim every other: WordKey {
    other == word_key or @by_word.get(other) == (old @by_word).get(other)
  }

  @by_word.swap_remove(word_key)
}

// Keeps her answer for any meaning to one that it was given for. For its others, it stays as it
// was.
pub fn Answers.narrow(edit self, word_key: WordKey) {
  claim every it: WordKey { @spelling_for(it) == (old self).spelling_for(it) }
  claim every it, answer in @by_word { (old self).has_spelling(it, answer.spelling) }
  claim every it: WordKey {
    it.for_any_meaning() == word_key.for_any_meaning() or @by_word.get(it) == (old @by_word).get(it)
  }

  hers = @given_for(word_key) else return
  if hers.word_key == word_key { return }
  match hers.without([word_key]) {
    some(rest) => @put(rest)
    none => @withdraw(hers.word_key)
  }

  @put(hers.kept_to(word_key))
}

// Files an answer as it is, and leaves every other alone.
pub fn Answers.put(edit self, answer: Answer) { @by_word[answer.word_key] = answer }

// Gives a writer just the answers that `source` has for its writer `source_id`.
pub fn Answers.copy_writer(edit self, writer_id: Int, source: Answers, source_id: Int) {
  claim every word_key: WordKey {
    @by_word.get(word_key)
      == if word_key.writer_id == writer_id {
        source.by_word.get(word_key.under(source_id)).map(it => it.under(writer_id))
      } else {
        (old @by_word).get(word_key)
      }
  }

  claim every word_key: WordKey {
    @spelling_for(word_key)
      == if word_key.writer_id == writer_id {
        source.spelling_for(word_key.under(source_id))
      } else {
        (old self).spelling_for(word_key)
      }
  }

  @by_word.retain((word_key, _) => {
    word_key.writer_id != writer_id or source.by_word.has(word_key.under(source_id))
  })

  for word_key, answer in source.by_word {
    invariant every it: WordKey {
      if it.writer_id != writer_id {
        @by_word.get(it) == (old @by_word).get(it)
      } else if source.by_word.get(it.under(source_id)) is some(from) {
        _rest.has(it.under(source_id)) or @by_word.get(it) == from.under(writer_id)
      } else {
        not @by_word.has(it)
      }
    }

    if word_key.writer_id == source_id { @put(answer.under(writer_id)) }
  }
}
