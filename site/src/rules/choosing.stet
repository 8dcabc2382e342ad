// What becomes of the answers that were compared, once the person has made their choices.
part of comparison

pub type Side = ours | theirs | both

// Each choice is filed under all that was shown with it, so it can't pass for one about anything
// else.
pub data Choices { sides: Map<Disagreement, Side> = Map(), ticks: Map<Incoming, Bool> = Map() }

pub fn Choices.side(self, disagreement: Disagreement) -> Side? {
  side = try @sides.get(disagreement)
  if side == :both and not disagreement.can_keep_both { none } else { side }
}

pub fn Choices.is_ticked(self, addition: Incoming) -> Bool {
  @ticks.get(addition) else (not addition.is_withdrawn)
}

pub fn Findings.open_disagreements(self, choices: Choices) -> List<Disagreement> {
  @disagreements.values().filter(it => choices.side(it) is none)
}

fn Findings.side_at(self, word_key: WordKey, choices: Choices) -> Side? {
  choices.side(try @disagreements.get(word_key))
}

// Whether the backup's answer that's filed here is neither unticked nor beaten by ours.
fn Findings.takes_theirs(self, word_key: WordKey, choices: Choices) -> Bool {
  if @disagreements.has(word_key) { return @side_at(word_key, choices) == :theirs }
  choices.is_ticked(@additions.get(word_key) else return true)
}

// Whether our spelling for this English was shown in a disagreement, and the backup's was chosen.
pub spec fn Findings.leaves_out_ours(
  self,
  word_key: WordKey,
  spelling: Spelling,
  choices: Choices,
) -> Bool {
  any place in [word_key, word_key.for_any_meaning()] {
    @disagreements.get(place) is some(shown)
      and shown.ours.spelling == spelling
      and shown.ours.is_for(word_key)
      and choices.sides.get(shown) == :theirs
  }
}

// Whether the backup's spelling for this English was shown, and ours was chosen or it was unticked.
pub spec fn Findings.leaves_out_theirs(
  self,
  word_key: WordKey,
  spelling: Spelling,
  choices: Choices,
) -> Bool {
  any place in [word_key, word_key.for_any_meaning()] {
    (@disagreements.get(place) is some(shown)
        and shown.theirs.answer.spelling == spelling
        and shown.theirs.answer.is_for(word_key)
        and choices.sides.get(shown) == :ours)
      or (@additions.get(place) is some(listed)
        and listed.answer.spelling == spelling
        and listed.answer.is_for(word_key)
        and not choices.is_ticked(listed))
  }
}

pub spec fn Findings.is_decided(self, choices: Choices) -> Bool {
  every _, found in @disagreements { choices.side(found) is not none }
}

// All her answers, once each disagreement has its choice.
pub fn Comparison.joined(self, choices: Choices) -> Answers {
  claim every word_key, answer in result.by_word {
    @ours.has_spelling(word_key, answer.spelling) or @theirs.has_spelling(word_key, answer.spelling)
  }

  claim if @findings.is_decided(choices) {
    every word_key: WordKey { @loses_nothing_unseen(result, word_key, choices) }
  }

  var all = Answers()
  places = @places()
  for at, word_key in places {
    invariant every it: WordKey {
      if places[..at].has(it) {
        @is_outcome(all.by_word.get(it), it, choices)
      } else {
        not all.by_word.has(it)
      }
    }

    if @outcome(word_key, choices) is some(answer) { all.put(answer) }
  }

  prove every it: WordKey {
    if @findings.is_decided(choices) { @loses_nothing_unseen(all, it, choices) }
  } by {
    if @findings.is_decided(choices) { outcomes_lose_nothing(self, all, it, choices) }
  }

  all
}

// Each side's spelling for this English is still hers, unless someone chose to leave it out.
pub spec fn Comparison.loses_nothing_unseen(
  self,
  joined: Answers,
  word_key: WordKey,
  choices: Choices,
) -> Bool {
  (if @ours.spelling_for(word_key) is some(hers) {
    joined.spelling_for(word_key) == hers or @findings.leaves_out_ours(word_key, hers, choices)
  })
    and if @theirs.spelling_for(word_key) is some(hers) {
      joined.spelling_for(word_key) == hers or @findings.leaves_out_theirs(word_key, hers, choices)
    }
}

// Where an answer may end up: where either side has one, or under an English of the backup's.
fn Comparison.places(self) -> List<WordKey> {
  claim every it: WordKey {
    if @is_place(it) { result.has(it) }
  }

  var all = @ours.by_word.keys() + @theirs.by_word.keys()
  for _, answer in @theirs.by_word {
    invariant every done, hers in @theirs.by_word {
      _rest.has(done) or every it: WordKey {
        if hers.was_given_for(it) { all.has(it) }
      }
    }

    all.extend(answer.asked_keys())
  }

  all
}

fn Comparison.outcome(self, word_key: WordKey, choices: Choices) -> Answer? {
  claim @is_outcome(result, word_key, choices)
  claim if result is some(answer) {
    answer.word_key == word_key
      and (@ours.has_spelling(word_key, answer.spelling)
        or @theirs.has_spelling(word_key, answer.spelling))
  }

  if word_key.meaning.is_empty() {
    @general_outcome(word_key, choices)
  } else {
    @kept_outcome(word_key, choices)
  }
}

fn Comparison.general_outcome(self, word_key: WordKey, choices: Choices) -> Answer? {
  claim @is_general_outcome(result, word_key, choices)

  general = try @chosen(word_key, choices)
  beaten = general.asked_keys().filter(asked => @findings.is_beaten(general, asked, choices))
  prove every asked in beaten { @findings.beats(general.spelling, asked, choices) }
  general.without(beaten)
}

fn Comparison.kept_outcome(self, word_key: WordKey, choices: Choices) -> Answer? {
  claim @files_ours(result, word_key, choices)
  claim @files_theirs(result, word_key, choices)

  if @chosen(word_key, choices) is some(kept) { return kept }

  // A spelling that was chosen for this English is kept to it, if it's no longer for any meaning.
  rescued = try @chosen_general(word_key, choices)
  if @chosen(rescued.word_key, choices)?.spelling == rescued.spelling { return none }
  rescued.kept_to(word_key)
}

// Of the answers that are filed under this key, the one that stays. Two that agree are made one.
fn Comparison.chosen(self, word_key: WordKey, choices: Choices) -> Answer? {
  claim if @ours.by_word.get(word_key) is some(own)
      and @findings.side_at(word_key, choices) != :theirs {
    covers(result, own)
  }

  claim if @theirs.by_word.get(word_key) is some(other)
      and @findings.takes_theirs(word_key, choices) {
    covers(result, other)
  }

  own: read Answer? = @ours.by_word.get(word_key)
  other: read Answer? = @theirs.by_word.get(word_key)
  if @findings.side_at(word_key, choices) == :theirs { return try other }
  if other is some(taken) and @findings.takes_theirs(word_key, choices) {
    return (own else return taken).merged_with(taken, :joining)
  }

  try own
}

// The answer for any meaning that was chosen for this English, over another or beside it.
fn Comparison.chosen_general(self, word_key: WordKey, choices: Choices) -> Answer? {
  if @findings.disagreements.get(word_key) is some(it) {
    return if choices.side(it) == :theirs { it.theirs.answer } else { it.ours }
  }

  if @findings.side_at(word_key.for_any_meaning(), choices) != :both { return none }
  other = try @theirs.given_for(word_key)
  if other.is_kept() { none } else { other }
}

// Whether another spelling was chosen over this answer for any meaning, for just this English.
fn Findings.is_beaten(self, general: Answer, asked: WordKey, choices: Choices) -> Bool {
  found = @disagreements.get(asked) else return false
  loser = if choices.side(found) == :theirs { found.ours } else { found.theirs.answer }
  loser.spelling == general.spelling
}
