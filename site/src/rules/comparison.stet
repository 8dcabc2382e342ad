// Compares her answers in this notebook, "ours", with those in a backup, "theirs". Both have to be
// filed under the same writer's id.
import ./answers { Answer, Answers, WordKey }
import ./notebook { Withdrawal }

// One of the backup's answers. It `is_withdrawn` if she took its spelling back here, for that word.
pub data Incoming { answer: Answer, is_withdrawn: Bool }

// Two spellings for the English of `word_key`, or for any meaning if that has none.
pub data Disagreement { word_key: WordKey, ours: Answer, theirs: Incoming, can_keep_both: Bool }

// An answer here keeps its spelling, but is kept to one meaning, or gains English or a later date.
pub data Change { before: Answer, after: Answer }

// All that the person is shown.
pub data Findings {
  disagreements: Map<WordKey, Disagreement> = Map(),
  additions: Map<WordKey, Incoming> = Map(),
  changes: List<Change> = [],
}

pub fn Findings.is_empty(self) -> Bool {
  @disagreements.is_empty() and @additions.is_empty() and @changes.is_empty()
}

// On both sides here, a spelling is already kept to each meaning that the other side kept it to.
pub type Comparison { ours: Answers, theirs: Answers, pub readonly findings: Findings }

pub fn Comparison.new(here: Answers, backup: Answers, withdrawn: [Withdrawal]) -> Comparison {
  ours = narrowed(here, backup)
  theirs = narrowed(backup, here)
  var findings = Findings {}
  for word_key in ours.by_word.keys() + theirs.by_word.keys() {
    if disagreement(word_key, ours, theirs, withdrawn) is some(found) {
      findings.disagreements[word_key] = found
    }
  }

  for word_key, answer in theirs.by_word {
    if ours.given_for(word_key) is none and findings.undisputed(answer) is some(rest) {
      findings.additions[word_key] = incoming(rest, withdrawn)
    }
  }

  for word_key, answer in ours.by_word {
    after = findings.agreed(answer, theirs)
    if (after != answer or not here.by_word.has(word_key)) and here.find(word_key) is some(before) {
      findings.changes.push(Change { before, after })
    }
  }

  Comparison { ours, theirs, findings }
}

// Keeps a spelling to each English that it was given for and that `other` kept it to.
fn narrowed(own: Answers, other: Answers) -> Answers {
  var all = copy own
  for word_key, kept in other.by_word {
    hers = all.given_for(word_key) else continue
    if hers.word_key != word_key and hers.spelling == kept.spelling {
      all.record(hers.kept_to(word_key))
    }
  }

  all
}

fn incoming(answer: Answer, withdrawn: [Withdrawal]) -> Incoming {
  Incoming {
    answer,
    is_withdrawn: withdrawn.any(it => {
      it.word == answer.word_key.word and it.spelling == answer.spelling
    }),
  }
}

fn disagreement(
  word_key: WordKey,
  ours: Answers,
  theirs: Answers,
  withdrawn: [Withdrawal],
) -> Disagreement? {
  own = try ours.given_for(word_key)
  other = try theirs.given_for(word_key)
  if own.spelling == other.spelling { return none }

  english = other.senses().filter(sense => theirs.find(sense) == other)
  can_keep_both = word_key.meaning.is_empty()
    and not english.is_empty()
    and english.all(sense => ours.given_for(sense) != own)
  Disagreement { word_key, ours: own, theirs: incoming(other, withdrawn), can_keep_both }
}

// One of the backup's answers, without the English that a disagreement is about.
fn Findings.undisputed(self, answer: Answer) -> Answer? {
  answer.only(sense => @disagreements.get(sense)?.theirs.answer != answer)
}

// One of our answers, with what the backup adds to it if that has the same spelling in its place.
fn Findings.agreed(self, own: Answer, theirs: Answers) -> Answer {
  other = theirs.by_word.get(own.word_key) else return own
  if other.spelling != own.spelling { return own }
  own.extended(@undisputed(other)?.tokens() else [], other.day)
}
