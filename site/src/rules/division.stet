// The fourth stage finds the ways to divide a word into the chart's syllables.
import ./chart { SoundIndex }
import ./letters
import ./mappings { Piece }

pub data Syllable { sound: Text, glyph: Text }
pub data Division { syllables: List<Syllable> = [] }

pub fn Division.spelling(self) -> Text { @syllables.map(syllable => syllable.glyph).join("") }

pub fn Division.sounds(self) -> Text { @syllables.map(syllable => syllable.sound).join("-") }

// Each unsure letter can double the number of spellings, so the search keeps only this many.
pub const most_kept = 9

// Anything longer is a slip in pasting and not a word, and searching it would hold up the page.
const most_pieces = 100

// Returns a division for each different spelling, or for `most_kept` of them if there are more.
pub fn divide(pieces: [Piece], index: SoundIndex) -> List<Division> {
  if pieces.size > most_pieces { return [] }

  var attempts: List<Attempt> = [Attempt {}]
  for piece in pieces {
    attempts = pruned(piece.sounds.flat_map(sound => after_sound(attempts, sound, index)))
  }

  // The end of a word is a break like any other.
  pruned(after_sound(attempts, "-", index))
    .map(attempt => attempt.division)
    .filter(division => not division.syllables.is_empty())
}

// A division of the letters so far. `pending` has those that don't yet make a syllable.
data Attempt {
  division: Division = Division {},
  pending: Text = "",
  ends_in_consonant: Bool = false,
}

fn after_sound(attempts: [Attempt], sound: Str, index: SoundIndex) -> List<Attempt> {
  var current = attempts.list()
  for letter in sound.chars {
    current = current.flat_map(it => it.after_letter(letter, index))
  }

  current
}

fn Attempt.after_letter(self, letter: Char, index: SoundIndex) -> List<Attempt> {
  if letters.is_break(letter) {
    return if @pending.is_empty() { [Attempt { division: @division }] } else { [] }
  }

  // A vowel goes with the consonant before it, so "sa" is Ꮜ and never Ꮝ and then Ꭰ.
  if @ends_in_consonant and letters.is_vowel(letter) { return [] }

  sound = "{@pending}{letter}"
  var next = index.glyphs_for(sound).map(glyph => Attempt {
    division: Division { syllables: @division.syllables + [Syllable { sound, glyph }] },
    ends_in_consonant: letters.is_consonant(letter),
  })

  if index.begins_a_sound(sound) { next.push(Attempt { division: @division, pending: sound }) }
  next
}

// Attempts that are at the same point will all go on in the same ways. So keeping a few different
// spellings for each point can never make a word with several spellings seem to have one, or none.
fn pruned(attempts: [Attempt]) -> List<Attempt> {
  var kept = List<Attempt>(), spellings_at = Map<(Text, Bool), List<Text>>()
  for attempt in attempts {
    edit spellings = spellings_at.get_or_insert((attempt.pending, attempt.ends_in_consonant), [])
    spelling = attempt.division.spelling()
    if spellings.size < most_kept and not spellings.has(spelling) {
      spellings.push(spelling)
      kept.push(attempt)
    }
  }

  kept
}

// For a word that can't be divided, this shows roughly where the trouble is. Letters that fit no
// syllable get an empty glyph.
pub fn outline(pieces: [Piece], index: SoundIndex) -> List<Syllable> {
  var syllables = List<Syllable>()
  sounds = pieces.map(piece => piece.sounds[0]).join("")
  var rest = sounds.first_chars(most_pieces)
  while not rest.is_empty() {
    syllable = first_syllable(rest, index)
    rest = rest.trim_prefix(syllable.sound)
    if not syllable.sound.char_list().all(letters.is_break) { syllables.push(syllable) }
  }

  syllables
}

fn first_syllable(text: Str, index: SoundIndex) -> Syllable {
  for count in 1..=text.char_count() {
    sound = text.first_chars(count)
    next = text.trim_prefix(sound).char_list().first() else ' '
    splits_a_syllable = letters.is_vowel(next) and sound.char_list().all(letters.is_consonant)
    if index.glyphs_for(sound).first() is some(glyph) and not splits_a_syllable {
      return Syllable { sound, glyph }
    }

    if not index.begins_a_sound(sound) { break }
  }

  Syllable { sound: text.first_chars(1), glyph: "" }
}
