// Compares her answers in this notebook, "ours", with those in a backup, "theirs". Both have to be
// filed under the same writer's id.
import ./answers { Answers }
import ./one_answer { Answer }
import ./rivals { Lookup }
import ./syllabary { Spelling }
import ./withdrawals { Withdrawn }
import ./word_keys { WordKey }

part choosing
part holding_back
part proofs/comparison

// One of the backup's answers. It `is_withdrawn` if she took its spelling back here, for that word.
pub data Incoming { answer: Answer, is_withdrawn: Bool }

// Two spellings for the English of `word_key`, or for any meaning if that has none.
pub data Disagreement { word_key: WordKey, ours: Answer, theirs: Incoming, can_keep_both: Bool }

pub type Disagreements = Map<WordKey, Disagreement>

// An answer here keeps its spelling, but is kept to one meaning, or gains English or a later date.
pub data Change { before: Answer, after: Answer }

// All that the person is shown.
pub data Findings {
  disagreements: Disagreements,
  additions: Map<WordKey, Incoming>,
  changes: List<Change>,
  unjoined: Map<WordKey, Unjoined>,
}

pub fn Findings.is_empty(self) -> Bool {
  @disagreements.is_empty()
    and @additions.is_empty()
    and @changes.is_empty()
    and @unjoined.is_empty()
}

// On both sides here, a spelling is already kept to each meaning that the other side kept it to.
// `theirs` has nothing for a word that's held back.
pub type Comparison {
  pub readonly ours: Answers,
  pub readonly theirs: Answers,
  pub readonly findings: Findings,
}
  claim has_each_disagreement(@findings.disagreements, @ours, @theirs)
  claim has_only_disagreements(@findings.disagreements, @ours, @theirs)
  claim has_only_additions(@findings.additions, @findings.disagreements, @ours, @theirs)

pub fn Comparison.new(here: Answers, backup: Answers, withdrawn: Withdrawn) -> Comparison {
  claim says_the_same(result.ours, here)
  claim every word_key, answer in result.theirs.by_word {
    backup.has_spelling(word_key, answer.spelling)
  }

  claim every it: WordKey {
    if is_held_back(here, it.writer_id, backup, it) {
      not result.theirs.by_word.has(it) and result.ours.by_word.get(it) == here.by_word.get(it)
    } else {
      result.theirs.spelling_for(it) == backup.spelling_for(it)
    }
  }

  held_back = words_to_hold_back(here, backup)
  offered = backup.without_words(held_back)
  ours = narrowed(here, offered)
  theirs = narrowed(offered, here)
  disagreements = find_disagreements(ours, theirs, withdrawn)
  additions = find_additions(ours, theirs, disagreements, withdrawn)
  changes = find_changes(here, ours, theirs, disagreements)
  unjoined = find_unjoined(held_back, here, backup, withdrawn)
  Comparison { ours, theirs, findings: Findings { disagreements, additions, changes, unjoined } }
}

// Each English has the spelling that it had, and no word has a new one.
pub spec fn says_the_same(now: Answers, before: Answers) -> Bool {
  (every word_key: WordKey { now.spelling_for(word_key) == before.spelling_for(word_key) })
    and every word_key, answer in now.by_word { before.has_spelling(word_key, answer.spelling) }
}

// Keeps a spelling to each English that it was given for and that `other` kept it to.
fn narrowed(own: Answers, other: Answers) -> Answers {
  claim says_the_same(result, own)
  claim every it: WordKey {
    result.by_word.get(it) == own.by_word.get(it) or has_word(other, it.word_alone(), 0)
  }

  var all = copy own
  for word_key, kept in other.by_word {
    invariant says_the_same(all, own)
    invariant every it: WordKey {
      all.by_word.get(it) == own.by_word.get(it) or has_word(other, it.word_alone(), 0)
    }

    if all.find(word_key)?.spelling == kept.spelling { all.narrow(word_key) }
  }

  all
}

fn find_disagreements(ours: Answers, theirs: Answers, withdrawn: Withdrawn) -> Disagreements {
  claim has_each_disagreement(result, ours, theirs) and has_only_disagreements(result, ours, theirs)

  var all = Map<WordKey, Disagreement>()
  places = ours.by_word.keys() + theirs.by_word.keys()
  for at, word_key in places {
    invariant every it in places[..at] {
      if disagree(ours, theirs, it) { all.has(it) }
    }

    if disagreement(word_key, ours, theirs, withdrawn) is some(found) { all[word_key] = found }
  }

  all
}

fn find_additions(
  ours: Answers,
  theirs: Answers,
  disputed: Disagreements,
  withdrawn: Withdrawn,
) -> Map<WordKey, Incoming> {
  claim has_only_additions(result, disputed, ours, theirs)

  var all = Map<WordKey, Incoming>()
  for word_key, answer in theirs.by_word {
    if ours.given_for(word_key) is none and undisputed(answer, disputed) is some(rest) {
      all[word_key] = incoming(rest, withdrawn)
    }
  }

  all
}

fn find_changes(
  here: Answers,
  ours: Answers,
  theirs: Answers,
  disputed: Disagreements,
) -> List<Change> {
  ours.by_word.values().filter_map(own => {
    after = agreed(own, theirs, disputed)
    if after == own and here.by_word.has(own.word_key) { return none }
    Change { before: try here.find(own.word_key), after }
  })
}

fn incoming(answer: Answer, withdrawn: Withdrawn) -> Incoming {
  Incoming { answer, is_withdrawn: withdrawn.has(answer) }
}

fn disagreement(
  word_key: WordKey,
  ours: Answers,
  theirs: Answers,
  withdrawn: Withdrawn,
) -> Disagreement? {
  claim if disagree(ours, theirs, word_key) { result is not none }
  claim if result is some(found) and (ours.by_word.has(word_key) or theirs.by_word.has(word_key)) {
    is_true(found, ours, theirs, word_key)
  }

  own = try ours.given_for(word_key)
  other = try theirs.given_for(word_key)
  if own.spelling == other.spelling { return none }

  english = other.asked_keys().filter(asked => theirs.find(asked) == other)
  can_keep_both = word_key.meaning.is_empty()
    and not english.is_empty()
    and english.all(asked => ours.given_for(asked) != own)
  Disagreement { word_key, ours: own, theirs: incoming(other, withdrawn), can_keep_both }
}

// One of the backup's answers, without the English that a disagreement is about.
fn undisputed(answer: Answer, disputed: Disagreements) -> Answer? {
  claim if result is some(rest) {
    rest.word_key == answer.word_key and is_rest_of(rest, answer, disputed)
  }

  asked_keys = answer.asked_keys().filter(asked => disputed.get(asked)?.theirs.answer == answer)
  answer.without(asked_keys)
}

// One of our answers, with what the backup adds to it if that has the same spelling in its place.
fn agreed(own: Answer, theirs: Answers, disputed: Disagreements) -> Answer {
  other = theirs.by_word.get(own.word_key) else return own
  if other.spelling != own.spelling { return own }
  own.merged_with(undisputed(other, disputed) else Answer { ..own, day: other.day }, :joining)
}
