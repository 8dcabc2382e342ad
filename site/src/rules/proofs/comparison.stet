// What the findings of a comparison mean, and why its outcomes lose no spelling unseen.
part of comparison

// Both sides have an answer for this meaning, one of them filed under it, and the spellings differ.
spec fn disagree(ours: Answers, theirs: Answers, word_key: WordKey) -> Bool {
  (ours.by_word.has(word_key) or theirs.by_word.has(word_key))
    and ours.find(word_key) is some(own)
    and own.is_for(word_key)
    and theirs.find(word_key) is some(other)
    and other.is_for(word_key)
    and own.spelling != other.spelling
}

spec fn has_each_disagreement(all: Disagreements, ours: Answers, theirs: Answers) -> Bool {
  every word_key: WordKey {
    if disagree(ours, theirs, word_key) { all.has(word_key) }
  }
}

spec fn is_true(found: Disagreement, ours: Answers, theirs: Answers, word_key: WordKey) -> Bool {
  disagree(ours, theirs, word_key)
    and found.word_key == word_key
    and ours.find(word_key) == found.ours
    and theirs.find(word_key) == found.theirs.answer
    and if found.can_keep_both {
      word_key.meaning.is_empty() and every asked: WordKey {
        not (ours.find(asked) == found.ours
          and found.ours.was_given_for(asked)
          and theirs.find(asked) == found.theirs.answer
          and found.theirs.answer.was_given_for(asked))
      }
    }
}

spec fn has_only_disagreements(all: Disagreements, ours: Answers, theirs: Answers) -> Bool {
  every word_key, found in all { is_true(found, ours, theirs, word_key) }
}

spec fn has_only_additions(
  all: Map<WordKey, Incoming>,
  disputed: Disagreements,
  ours: Answers,
  theirs: Answers,
) -> Bool {
  every word_key, addition in all {
    not ours.by_word.has(word_key)
      and theirs.by_word.get(word_key) is some(whole)
      and addition.answer.word_key == word_key
      and is_rest_of(addition.answer, whole, disputed)
  }
}

spec fn is_rest_of(rest: Answer, whole: Answer, disputed: Disagreements) -> Bool {
  opaque
  rest.spelling == whole.spelling and every asked: WordKey {
    if whole.was_given_for(asked) and not disputed.has(asked) { rest.was_given_for(asked) }
  }
}

spec fn Comparison.is_place(self, word_key: WordKey) -> Bool {
  @ours.by_word.has(word_key)
    or @theirs.by_word.has(word_key)
    or (@theirs.by_word.get(word_key.for_any_meaning()) is some(general)
      and general.was_given_for(word_key))
}

// What may end up filed under one key.
spec fn Comparison.is_outcome(self, filed: Answer?, word_key: WordKey, choices: Choices) -> Bool {
  opaque
  if word_key.meaning.is_empty() {
    @is_general_outcome(filed, word_key, choices)
  } else {
    @is_kept_outcome(filed, word_key, choices)
  }
}

spec fn covers(filed: Answer?, whole: Answer) -> Bool {
  filed is some(it) and it.spelling == whole.spelling and every asked: WordKey {
    if whole.was_given_for(asked) { it.was_given_for(asked) }
  }
}

spec fn Comparison.is_filed(self, all: Answers, word_key: WordKey, choices: Choices) -> Bool {
  opaque
  @is_outcome(all.by_word.get(word_key), word_key, choices)
    or not (@is_place(word_key) or all.by_word.has(word_key))
}

spec fn Findings.beats(self, spelling: Spelling, asked: WordKey, choices: Choices) -> Bool {
  found = @disagreements.get(asked) else return false
  spelling
    == if choices.side(found) == :theirs {
      found.ours.spelling
    } else {
      found.theirs.answer.spelling
    }
}

// An answer for any meaning that stays has all of its English, apart from where it was beaten.
spec fn Findings.holds_rest_of(self, filed: Answer?, whole: Answer, choices: Choices) -> Bool {
  every asked: WordKey {
    if whole.was_given_for(asked) and not @beats(whole.spelling, asked, choices) {
      filed is some(it) and it.spelling == whole.spelling and it.was_given_for(asked)
    }
  }
}

spec fn Comparison.is_general_outcome(
  self,
  filed: Answer?,
  word_key: WordKey,
  choices: Choices,
) -> Bool {
  (if @ours.by_word.get(word_key) is some(own) and @findings.side_at(word_key, choices) != :theirs {
    @findings.holds_rest_of(filed, own, choices)
  })
    and if @theirs.by_word.get(word_key) is some(other)
        and @findings.takes_theirs(word_key, choices) {
          @findings.holds_rest_of(filed, other, choices)
        }
}

spec fn Comparison.is_kept_outcome(
  self,
  filed: Answer?,
  word_key: WordKey,
  choices: Choices,
) -> Bool {
  @files_ours(filed, word_key, choices) and @files_theirs(filed, word_key, choices)
}

// A spelling that wasn't left out is filed under its English, or else stays for any meaning.
spec fn Comparison.files_ours(self, filed: Answer?, word_key: WordKey, choices: Choices) -> Bool {
  hers = @ours.spelling_for(word_key) else return true
  @findings.side_at(word_key, choices) == :theirs
    or filed?.spelling == hers
    or (filed is none
      and not @ours.by_word.has(word_key)
      and (not @findings.disagreements.has(word_key)
        or @findings.side_at(word_key.for_any_meaning(), choices) != :theirs))
}

spec fn Comparison.files_theirs(self, filed: Answer?, word_key: WordKey, choices: Choices) -> Bool {
  hers = @theirs.spelling_for(word_key) else return true
  general = word_key.for_any_meaning()
  not @findings.takes_theirs(word_key, choices)
    or filed?.spelling == hers
    or (filed is none
      and not @theirs.by_word.has(word_key)
      and if @findings.disagreements.has(word_key) {
        @findings.takes_theirs(general, choices)
      } else {
        @findings.side_at(general, choices) != :both
      })
}

proof fn outcomes_lose_nothing(
  compared: Comparison,
  all: Answers,
  word_key: WordKey,
  choices: Choices,
) {
  require compared.is_filed(all, word_key, choices)
    and compared.is_filed(all, word_key.for_any_meaning(), choices)
  require compared.findings.is_decided(choices)
  claim compared.loses_nothing_unseen(all, word_key, choices)

  if word_key.meaning.is_empty() { return }
  general = word_key.for_any_meaning()
  prove compared.is_general_outcome(all.by_word.get(general), general, choices)
  prove compared.files_ours(all.by_word.get(word_key), word_key, choices)
  prove compared.files_theirs(all.by_word.get(word_key), word_key, choices)
  if compared.ours.spelling_for(word_key) is some(hers) {
    prove if compared.findings.side_at(word_key, choices) == :theirs {
      compared.findings.leaves_out_ours(word_key, hers, choices)
    }

    prove if compared.findings.side_at(general, choices) == :theirs
        and not compared.ours.by_word.has(word_key) {
      compared.findings.leaves_out_ours(word_key, hers, choices)
    }

    prove all.spelling_for(word_key) == hers
      or compared.findings.leaves_out_ours(word_key, hers, choices)
  }

  if compared.theirs.spelling_for(word_key) is some(hers) {
    prove if not compared.findings.takes_theirs(word_key, choices) {
      compared.findings.leaves_out_theirs(word_key, hers, choices)
    }

    prove if not compared.findings.takes_theirs(general, choices)
        and compared.findings.side_at(general, choices) != :both
        and not compared.theirs.by_word.has(word_key)
        and not compared.findings.disagreements.has(word_key) {
      compared.findings.leaves_out_theirs(word_key, hers, choices)
    }

    prove all.spelling_for(word_key) == hers
      or compared.findings.leaves_out_theirs(word_key, hers, choices)
  }
}

// A word is held back among copies of one writer's answers only if it is in their notebooks.
pub proof fn copies_hold_back_no_more(
  ours: Answers,
  theirs: Answers,
  here: Answers,
  own_id: Int?,
  backup: Answers,
  word_key: WordKey,
) {
  require every it, _ in ours.by_word { own_id is some(own) and here.by_word.has(it.under(own)) }
  require every it, _ in theirs.by_word { backup.by_word.has(it) }

  claim if is_held_back(ours, word_key.writer_id, theirs, word_key) {
    own_id is some(own) and is_held_back(here, own, backup, word_key)
  }
}
