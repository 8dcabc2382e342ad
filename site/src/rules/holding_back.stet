// Holds a word back from a join while it has answers in both notebooks, and rivals in either. A
// rival stands where she gave it, so there's no one spelling to compare with the other notebook's.
part of comparison

// Each notebook's answers for a word that's held back.
pub data Unjoined { ours: List<Answer>, theirs: List<Incoming> }

// It has each word under its `word_alone` key.
fn words_to_hold_back(here: Answers, backup: Answers) -> Set<WordKey> {
  (own, other) = (here.by_word.keys(), backup.by_word.keys())
  own_words = Set.of(own.map(it => it.word_alone()))
  other_words = Set.of(other.map(it => it.word_alone()))
  with_rivals = (own + other).filter(it => it.rival > 0).map(it => it.word_alone())
  Set.of(with_rivals.filter(word => own_words.has(word) and other_words.has(word)))
}

// Those of the words whose answers differ in a spelling, in its English, or in which rival prints
// where. A date is no difference.
fn find_unjoined(
  held_back: Set<WordKey>,
  here: Answers,
  backup: Answers,
  withdrawn: [Withdrawal],
) -> Map<WordKey, Unjoined> {
  var all = Map<WordKey, Unjoined>()
  (own, other) = (here.grouped(), backup.grouped())
  (own_last, other_last) = (here.last_rival(), backup.last_rival())
  for word in held_back {
    (ours, theirs) = (own[word], other[word])
    prints_alike = (ours + theirs).flat_map(it => it.tokens()).all(token => {
      rivals.printed(here, own_last, word.writer_id, token)
        == rivals.printed(backup, other_last, word.writer_id, token)
    })

    if prints_alike and spellings_by_english(ours) == spellings_by_english(theirs) { continue }
    all[word] = Unjoined { ours, theirs: theirs.map(it => incoming(it, withdrawn)) }
  }

  all
}

// Each spelling with each English that she gave it for, and whether it's kept to that.
fn spellings_by_english(given: [Answer]) -> Set<(Spelling, Text, Bool)> {
  Set.of(given.flat_map(it => it.senses().map(sense => (it.spelling, sense.meaning, it.is_kept()))))
}
