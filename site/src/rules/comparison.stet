// Compares her answers in this notebook, "ours", with those in a backup, "theirs". Both have to be
// filed under the same writer's id.
import ./answers { Answer, Answers, WordKey }
import ./notebook { Withdrawal }

// One of the backup's answers. It `is_withdrawn` if she took its spelling back here, for that word.
pub data Incoming { answer: Answer, is_withdrawn: Bool }

// Two spellings for the English of `word_key`, or for any meaning if that has none.
pub data Disagreement { word_key: WordKey, ours: Answer, theirs: Incoming, can_keep_both: Bool }

// An answer here keeps its spelling, but is kept to one meaning, or gains English or a later date.
pub data Change { before: Answer, after: Answer }

// All that the person is shown.
pub data Findings {
  disagreements: Map<WordKey, Disagreement> = Map(),
  additions: Map<WordKey, Incoming> = Map(),
  changes: List<Change> = [],
}

pub fn Findings.is_empty(self) -> Bool {
  @disagreements.is_empty() and @additions.is_empty() and @changes.is_empty()
}

// On both sides here, a spelling is already kept to each meaning that the other side kept it to.
pub type Comparison { ours: Answers, theirs: Answers, pub readonly findings: Findings }

pub fn Comparison.new(here: Answers, backup: Answers, withdrawn: [Withdrawal]) -> Comparison {
  ours = narrowed(here, backup)
  theirs = narrowed(backup, here)
  var findings = Findings {}
  for word_key in ours.by_word.keys() + theirs.by_word.keys() {
    if disagreement(word_key, ours, theirs, withdrawn) is some(found) {
      findings.disagreements[word_key] = found
    }
  }

  for word_key, answer in theirs.by_word {
    if ours.given_for(word_key) is none and findings.undisputed(answer) is some(rest) {
      findings.additions[word_key] = incoming(rest, withdrawn)
    }
  }

  for word_key, answer in ours.by_word {
    after = findings.agreed(answer, theirs)
    if (after != answer or not here.by_word.has(word_key)) and here.find(word_key) is some(before) {
      findings.changes.push(Change { before, after })
    }
  }

  Comparison { ours, theirs, findings }
}

// Keeps a spelling to each English that it was given for and that `other` kept it to.
fn narrowed(own: Answers, other: Answers) -> Answers {
  var all = copy own
  for word_key, kept in other.by_word {
    hers = all.given_for(word_key) else continue
    if hers.word_key != word_key and hers.spelling == kept.spelling {
      all.record(hers.kept_to(word_key))
    }
  }

  all
}

fn incoming(answer: Answer, withdrawn: [Withdrawal]) -> Incoming {
  Incoming {
    answer,
    is_withdrawn: withdrawn.any(it => {
      it.word == answer.word_key.word and it.spelling == answer.spelling
    }),
  }
}

fn disagreement(
  word_key: WordKey,
  ours: Answers,
  theirs: Answers,
  withdrawn: [Withdrawal],
) -> Disagreement? {
  own = try ours.given_for(word_key)
  other = try theirs.given_for(word_key)
  if own.spelling == other.spelling { return none }

  english = other.senses().filter(sense => theirs.find(sense) == other)
  can_keep_both = word_key.meaning.is_empty()
    and not english.is_empty()
    and english.all(sense => ours.given_for(sense) != own)
  Disagreement { word_key, ours: own, theirs: incoming(other, withdrawn), can_keep_both }
}

// One of the backup's answers, without the English that a disagreement is about.
fn Findings.undisputed(self, answer: Answer) -> Answer? {
  answer.only(sense => @disagreements.get(sense)?.theirs.answer != answer)
}

// One of our answers, with what the backup adds to it if that has the same spelling in its place.
fn Findings.agreed(self, own: Answer, theirs: Answers) -> Answer {
  other = theirs.by_word.get(own.word_key) else return own
  if other.spelling != own.spelling { return own }
  own.extended(@undisputed(other)?.tokens() else [], other.day)
}

pub type Side = ours | theirs | both

// Each choice is filed under all that was shown with it, so it can't pass for one about anything
// else.
pub data Choices { sides: Map<Disagreement, Side> = Map(), ticks: Map<Incoming, Bool> = Map() }

pub fn Choices.side(self, disagreement: Disagreement) -> Side? {
  side = try @sides.get(disagreement)
  if side == :both and not disagreement.can_keep_both { none } else { side }
}

pub fn Choices.is_ticked(self, addition: Incoming) -> Bool {
  @ticks.get(addition) else (not addition.is_withdrawn)
}

pub fn Findings.open_disagreements(self, choices: Choices) -> List<Disagreement> {
  @disagreements.values().filter(it => choices.side(it) is none)
}

fn Findings.side_at(self, word_key: WordKey, choices: Choices) -> Side? {
  choices.side(try @disagreements.get(word_key))
}

// Whether the backup's answer that's filed here is neither unticked nor beaten by ours.
fn Findings.takes_theirs(self, word_key: WordKey, choices: Choices) -> Bool {
  if @disagreements.has(word_key) { return @side_at(word_key, choices) == :theirs }
  choices.is_ticked(@additions.get(word_key) else return true)
}

// All her answers, once each disagreement has its choice.
pub fn Comparison.joined(self, choices: Choices) -> Answers {
  var all = Answers()
  senses = @theirs.by_word.values().flat_map(answer => answer.senses())
  for word_key in @ours.by_word.keys() + @theirs.by_word.keys() + senses {
    if @outcome(word_key, choices) is some(answer) { all.put(answer) }
  }

  all
}

fn Comparison.outcome(self, word_key: WordKey, choices: Choices) -> Answer? {
  if word_key.meaning.is_empty() {
    general = try @chosen(word_key, choices)
    return general.only(sense => not @findings.is_beaten(general, sense, choices))
  }

  if @chosen(word_key, choices) is some(kept) { return kept }

  // A spelling that was chosen for this English is kept to it, if it's no longer for any meaning.
  rescued = try @chosen_general(word_key, choices)
  if @chosen(rescued.word_key, choices)?.spelling == rescued.spelling { return none }
  rescued.kept_to(word_key)
}

// Of the answers that are filed under this key, the one that stays. Two that agree are made one.
fn Comparison.chosen(self, word_key: WordKey, choices: Choices) -> Answer? {
  own: read Answer? = @ours.by_word.get(word_key)
  other: read Answer? = @theirs.by_word.get(word_key)
  if @findings.side_at(word_key, choices) == :theirs { return try other }
  if other is some(taken) and @findings.takes_theirs(word_key, choices) {
    return (own else return taken).extended(taken.tokens(), taken.day)
  }

  try own
}

// The answer for any meaning that was chosen for this English, over another or beside it.
fn Comparison.chosen_general(self, word_key: WordKey, choices: Choices) -> Answer? {
  if @findings.disagreements.get(word_key) is some(it) {
    return if choices.side(it) == :theirs { it.theirs.answer } else { it.ours }
  }

  if @findings.side_at(word_key.in_any_sense(), choices) != :both { return none }
  other = try @theirs.given_for(word_key)
  if other.is_kept() { none } else { other }
}

// Whether another spelling was chosen over this answer for any meaning, for just this English.
fn Findings.is_beaten(self, general: Answer, sense: WordKey, choices: Choices) -> Bool {
  found = @disagreements.get(sense) else return false
  loser = if choices.side(found) == :theirs { found.ours } else { found.theirs.answer }
  not loser.is_kept() and loser.spelling == general.spelling
}
