// The fourth stage finds the ways to divide a word into the chart's syllables.
import ./chart { SoundIndex }
import ./letters
import ./mappings { Piece }
import ./proofs/chars

part proofs/division

pub data Syllable { sound: Text, glyph: Text }
pub data Division { syllables: List<Syllable> = [] }

pub fn Division.spelling(self) -> Text {
  claim result == @glyphs()

  var spelling = ""
  for syllable in @syllables { spelling.add(syllable.glyph) }
  spelling
}

pub spec fn Division.glyphs(self) -> List<u8> {
  @syllables.flat_map(syllable => syllable.glyph.bytes)
}

pub fn Division.sounds(self) -> Text { @syllables.map(syllable => syllable.sound).join("-") }

// What a possible spelling is, said without the search. Choose a sound for each piece, cut those
// letters into syllables, and write each with a character that has its sound.
pub spec fn is_possible(spelling: [u8], pieces: [Piece], index: SoundIndex) -> Bool {
  not spelling.is_empty() and any word in readings(pieces) { spells(spelling, word, index) }
}

pub spec fn is_the_only(only: Str, pieces: [Piece], index: SoundIndex) -> Bool {
  is_possible(only, pieces, index) and every spelling: Text {
    if is_possible(spelling, pieces, index) { spelling == only }
  }
}

spec fn readings(pieces: [Piece]) -> List<List<Char>> {
  last = pieces.last() else return [[]]
  earlier = readings(pieces[..pieces.size - 1])
  last.sounds.flat_map(sound => earlier.map(word => word + sound.char_list()))
}

spec fn spells(spelling: [u8], word: [Char], index: SoundIndex) -> Bool {
  decreases word.size

  last = word.last() else return spelling.is_empty()
  if letters.is_break(last) { return spells(spelling, word[..word.size - 1], index) }
  any start in 0..word.size {
    any cut in 0..=spelling.size {
      can_be_a_syllable(word, start)
        and index.gives(word[start..], spelling[cut..])
        and spells(spelling[..cut], word[..start], index)
    }
  }
}

// The last syllable runs across no break, and doesn't take a vowel from the consonant before it.
spec fn can_be_a_syllable(word: [Char], start: Int) -> Bool {
  0 <= start < word.size
    and (every at in start..word.size { not letters.is_break(word[at]) })
    and not (start > 0 and letters.is_consonant(word[start - 1]) and letters.is_vowel(word[start]))
}

// Each unsure letter can double the number of spellings, so the search keeps only this many.
pub const most_kept = 9

// Anything longer is a slip in pasting and not a word, and searching it would hold up the page.
const most_pieces = 100

// Returns a division for each different spelling, or for `most_kept` of them if there are more.
pub fn divide(pieces: [Piece], index: SoundIndex) -> List<Division> {
  claim every found in result { is_possible(found.glyphs(), pieces, index) }
  claim result.all_distinct(found => found.glyphs())

  // A spelling is only missed if several others were found, or the word is too long to search.
  claim pieces.size <= 100 or result.is_empty()
  claim every spelling: Text {
    if pieces.size <= 100 and is_possible(spelling, pieces, index) {
      result.size >= 2 or result.any(found => found.glyphs() == spelling)
    }
  }

  if pieces.size > most_pieces { return [] }

  var attempts: List<Attempt> = [Attempt {}]
  for at, piece in pieces {
    // The attempts are just what the pieces so far could be, apart from any that are crowded out.
    invariant tracks(attempts, readings(pieces[..at]), index)

    attempts = after_any(attempts, piece.sounds, index, proof_only(readings(pieces[..at])))
  }

  // The end of a word is a break like any other.
  ended = after_any(attempts, ["-"], index, proof_only(readings(pieces)))
  proof the_end_has_the_spellings(ended, pieces, index)
  divisions_of(ended)
}

fn divisions_of(attempts: [Attempt]) -> List<Division> {
  proved require attempts.all_distinct(it => it.division.glyphs())
  claim result.all_distinct(found => found.glyphs())
  claim every found in result {
    not found.glyphs().is_empty() and attempts.any(it => it.division == found)
  }

  claim every it in attempts { it.division.glyphs().is_empty() or result.has(it.division) }

  var divisions = List<Division>()
  for at, attempt in attempts {
    invariant every found in divisions {
      not found.glyphs().is_empty() and attempts[..at].any(it => it.division == found)
    }

    if not attempt.division.spelling().is_empty() { divisions.push(attempt.division) }
  }

  divisions
}

// A division of the letters so far. `pending` has those that don't yet make a syllable.
data Attempt {
  division: Division = Division {},
  pending: Text = "",
  ends_in_consonant: Bool = false,
}

// For the proofs, `words` has each way to read the pieces so far.
fn after_any(
  attempts: [Attempt],
  sounds: [Text],
  index: SoundIndex,
  words: ProofOnly<List<List<Char>>>,
) -> List<Attempt> {
  proved require tracks(attempts, words, index)
  claim tracks(result, followed_by(words, sounds), index)
  claim result.all_distinct(point)

  var next = List<Attempt>()
  for at, sound in sounds {
    more = after_sound(attempts, sound, index, words)
    proof tracking_both(
      next,
      followed_by(words, sounds[..at]),
      more,
      words.map(word => word + sound.char_list()),
      index,
    )
    next.append(more)
  }

  kept = pruned(next)
  proof pruning_keeps_track(next, kept, followed_by(words, sounds), index)
  kept
}

fn after_sound(
  attempts: [Attempt],
  sound: Str,
  index: SoundIndex,
  words: ProofOnly<List<List<Char>>>,
) -> List<Attempt> {
  proved require tracks(attempts, words, index)
  claim tracks(result, words.map(word => word + sound.char_list()), index)

  var current = attempts.list()
  sound_letters = sound.char_list()
  for at, letter in sound_letters {
    next = after_letter(current, letter, index)
    proof a_letter_keeps_track(
      current,
      letter,
      next,
      words.map(word => word + sound_letters[..at]),
      words.map(word => word + sound_letters[..at + 1]),
      index,
    )
    current = next
  }

  current
}

fn after_letter(attempts: [Attempt], letter: Char, index: SoundIndex) -> List<Attempt> {
  claim follows(attempts, letter, result, index)

  attempts.flat_map(it => it.after_letter(letter, index))
}

fn Attempt.after_letter(self, letter: Char, index: SoundIndex) -> List<Attempt> {
  claim follows([self], letter, result, index)

  if letters.is_break(letter) {
    return if @pending.is_empty() { [Attempt { division: @division }] } else { [] }
  }

  // A vowel goes with the consonant before it, so "sa" is Ꮜ and never Ꮝ and then Ꭰ.
  if @ends_in_consonant and letters.is_vowel(letter) { return [] }

  sound = "{@pending}{letter}"
  proof chars.one_more(@pending, letter, sound)
  glyphs = index.glyphs_for(sound)
  var next = glyphs.map(glyph => Attempt {
    division: Division { syllables: @division.syllables + [Syllable { sound, glyph }] },
    ends_in_consonant: letters.is_consonant(letter),
  })

  prove every at, glyph in glyphs {
    point(next[at]) == Point {
      spelling: @division.glyphs() + glyph,
      pending: [],
      ends_in_consonant: letters.is_consonant(letter),
    }
  }

  if index.begins_a_sound(sound) { next.push(Attempt { division: @division, pending: sound }) }
  next
}

// Attempts that are at the same point will all go on in the same ways. So keeping a few different
// spellings for each point can never make a word with several spellings seem to have one, or none.
fn pruned(attempts: [Attempt]) -> List<Attempt> {
  claim every it in result { attempts.has(it) }
  claim every it in attempts { covers(result, point(it)) }
  claim result.all_distinct(point)

  var kept = List<Attempt>(), spellings_at = Map<(Text, Bool), List<Text>>()
  for at, attempt in attempts {
    invariant every it in attempts[..at] { covers(kept, point(it)) }
    invariant lists_spellings(spellings_at, kept)

    proof the_list_decides(spellings_at, kept, attempt)
    spec before = kept
    edit spellings = spellings_at.get_or_insert((attempt.pending, attempt.ends_in_consonant), [])
    spelling = attempt.division.spelling()
    if spellings.size < most_kept and not spellings.has(spelling) {
      spellings.push(spelling)
      kept.push(attempt)
      proof keeping_one_more(before, attempt, kept)
    }
  }

  kept
}

// For a word that can't be divided, this shows roughly where the trouble is. Letters that fit no
// syllable get an empty glyph.
pub fn outline(pieces: [Piece], index: SoundIndex) -> List<Syllable> {
  var syllables = List<Syllable>()
  sounds = pieces.map(piece => piece.sounds[0]).join("")
  var rest = sounds.first_chars(most_pieces)
  while not rest.is_empty() {
    syllable = first_syllable(rest, index)
    rest = rest.trim_prefix(syllable.sound)
    if not syllable.sound.char_list().all(letters.is_break) { syllables.push(syllable) }
  }

  syllables
}

fn first_syllable(text: Str, index: SoundIndex) -> Syllable {
  for count in 1..=text.char_count() {
    sound = text.first_chars(count)
    next = text.trim_prefix(sound).char_list().first() else ' '
    splits_a_syllable = letters.is_vowel(next) and sound.char_list().all(letters.is_consonant)
    if index.glyphs_for(sound).first() is some(glyph) and not splits_a_syllable {
      return Syllable { sound, glyph }
    }

    if not index.begins_a_sound(sound) { break }
  }

  Syllable { sound: text.first_chars(1), glyph: "" }
}
