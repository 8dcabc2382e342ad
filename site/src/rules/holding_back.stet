// Holds a word back from a join while it has answers in both notebooks, and rivals in either. A
// rival stands where she gave it, so there's no one spelling to compare with the other notebook's.
part of comparison

// Each notebook's answers for a word that's held back.
pub data Unjoined { ours: List<Answer>, theirs: List<Incoming> }

// Whether the backup's word has answers there and for writer `own_id` here, and rivals in either.
pub spec fn is_held_back(here: Answers, own_id: Int, backup: Answers, word_key: WordKey) -> Bool {
  opaque
  (own, other) = (word_key.word_alone().under(own_id), word_key.word_alone())
  has_word(here, own, 0)
    and has_word(backup, other, 0)
    and (has_word(here, own, 1) or has_word(backup, other, 1))
}

spec fn has_word(given: Answers, word: WordKey, least_rival: Size) -> Bool {
  opaque
  any word_key, _ in given.by_word {
    word_key.word_alone() == word and word_key.rival >= least_rival
  }
}

// It has each word under its `word_alone` key.
fn words_to_hold_back(here: Answers, backup: Answers) -> Set<WordKey> {
  claim every it: WordKey {
    result.has(it.word_alone()) == is_held_back(here, it.writer_id, backup, it)
  }

  (own, other) = (Set.of(words_of(here)), Set.of(words_of(backup)))
  with_rivals = words_of(here, least_rival: 1) + words_of(backup, least_rival: 1)
  found = with_rivals.filter(word => own.has(word) and other.has(word))
  prove every word: WordKey {
    found.has(word)
      == (own.has(word)
        and other.has(word)
        and (has_word(here, word, 1) or has_word(backup, word, 1)))
  }

  Set.of(found)
}

fn words_of(given: Answers, least_rival: Size = 0) -> List<WordKey> {
  claim every word: WordKey { result.has(word) == has_word(given, word, least_rival) }

  given.by_word.keys().filter(it => it.rival >= least_rival).map(it => it.word_alone())
}

// Those of the words whose answers differ in a spelling, in its English, or in which rival prints
// where. A date is no difference.
fn find_unjoined(
  held_back: Set<WordKey>,
  here: Answers,
  backup: Answers,
  withdrawn: Withdrawn,
) -> Map<WordKey, Unjoined> {
  var all = Map<WordKey, Unjoined>()
  if held_back.is_empty() { return all }
  (own, other) = (here.grouped(), backup.grouped())
  (own_lookup, other_lookup) = (Lookup(here), Lookup(backup))
  for word in held_back {
    (ours, theirs) = (own[word], other[word])
    prints_alike = (ours + theirs).flat_map(it => it.tokens()).all(token => {
      own_lookup.printed(word.writer_id, token) == other_lookup.printed(word.writer_id, token)
    })

    if prints_alike and spellings_by_english(ours) == spellings_by_english(theirs) { continue }
    all[word] = Unjoined { ours, theirs: theirs.map(it => incoming(it, withdrawn)) }
  }

  all
}

// Each spelling with each English that she gave it for, and whether it's kept to that.
fn spellings_by_english(given: [Answer]) -> Set<(Spelling, Text, Bool)> {
  Set.of(
    given.flat_map(it => it.asked_keys().map(asked => (it.spelling, asked.meaning, it.is_kept())))
  )
}

// Whatever is chosen, a word that's held back keeps each spelling that it has here for each
// English, as the same rival, and gains none.
pub proof fn a_held_word_stays(
  compared: Comparison,
  here: Answers,
  backup: Answers,
  withdrawn: Withdrawn,
  choices: Choices,
  word_key: WordKey,
) {
  require is_held_back(here, word_key.writer_id, backup, word_key)
  require identical(compared, Comparison(here, backup, withdrawn))
  require compared.findings.is_decided(choices)

  spec joined = compared.joined(choices)
  claim if here.spelling_for(word_key) is some(hers) { joined.spelling_for(word_key) == hers }
  claim if joined.by_word.get(word_key) is some(now) { here.has_spelling(word_key, now.spelling) }

  prove is_held_back(here, word_key.writer_id, backup, word_key.for_any_meaning())
}
