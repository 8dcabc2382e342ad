// The third stage turns one writer's spelling habits into the chart's letters.
import json { Json }
import unicode
import ./letters

// Where the writer puts `written`, they mean one of `sounds`. An empty sound is a silent letter.
pub data Mapping is Json { key written: Text, sounds: List<Text> }
  where not written.is_empty() and not sounds.is_empty()

// Whether the two have the same sounds, in any order.
pub fn Mapping.sounds_like(self, other: Mapping) -> Bool {
  @sounds.all(it => other.sounds.has(it)) and other.sounds.all(it => @sounds.has(it))
}

// Some letters of a word, and what they may stand for.
pub data Piece { written: Text, sounds: List<Text> }

// Goes from left to right, and takes the longest mapping that fits. What a mapping gives is never
// mapped again, so the order of the mappings makes no difference.
pub fn apply(mappings: [Mapping], bare_letters: Str) -> List<Piece> {
  // The pieces make up the word, and each is the right one for the place where it starts.
  claim result.flat_map(piece => piece.written.bytes) == bare_letters
  claim every at, piece in result {
    is_first_piece(piece, mappings, bare_letters.bytes[size_of(result[..at])..])
  }

  var pieces = List<Piece>(), rest = bare_letters
  while not rest.is_empty() {
    invariant pieces.flat_map(piece => piece.written.bytes) + rest == bare_letters
    invariant size_of(pieces) + rest.size == bare_letters.size

    piece = first_piece(mappings, rest)
    rest = rest.trim_prefix(piece.written)
    pieces.push(piece)
  }

  pieces
}

spec fn size_of(pieces: [Piece]) -> Int { pieces.sum(piece => piece.written.size) }

// It has all the sounds of the longest mapping that fits, or else is one letter that stands for
// itself.
spec fn is_first_piece(piece: Piece, mappings: [Mapping], rest: [u8]) -> Bool {
  opaque
  fitting = mappings.filter(it => rest.starts_with(it.written))
  rest.starts_with(piece.written)
    and if fitting.is_empty() {
      piece.written.char_count() == 1 and piece.sounds == [piece.written]
    } else {
      fitting.any(it => it.written == piece.written and has_its_sounds(piece, it, rest))
        and fitting.all(it => it.written.size <= piece.written.size)
    }
}

// Before a vowel, "ah", "ay", "oh" and "uh" may also stand for themselves. Nothing else is added.
spec fn has_its_sounds(piece: Piece, mapping: Mapping, rest: [u8]) -> Bool {
  is_open = mapping.written is "ah" | "ay" | "oh" | "uh"
    and any vowel in letters.written_vowels { rest[2..].starts_with(vowel) }
  if is_open and not mapping.sounds.has(mapping.written) {
    piece.sounds == mapping.sounds + [mapping.written]
  } else {
    piece.sounds == mapping.sounds
  }
}

fn first_piece(mappings: [Mapping], rest: Str) -> Piece {
  require not rest.is_empty()
  claim is_first_piece(result, mappings, rest)
  claim rest.starts_with(result.written) and rest.is_boundary(result.written.size)

  fitting = mappings.filter(it => rest.starts_with(it.written))
  if fitting.max_by(it => it.written.size) is some(mapping) {
    Piece { written: mapping.written, sounds: mapping.sounds_before(rest[mapping.written.size..]) }
  } else {
    Piece { written: rest.first_chars(1), sounds: [rest.first_chars(1)] }
  }
}

// The h or y of a vowel that's spelled as in English may really begin the next syllable.
fn Mapping.sounds_before(self, next: Str) -> List<Text> {
  may_part = @written is "ah" | "ay" | "oh" | "uh"
    and letters.written_vowels.any(vowel => next.starts_with(vowel))
  if may_part and not @sounds.has(@written) { @sounds + [@written] } else { @sounds }
}

pub fn Piece.is_mapped(self) -> Bool { @sounds != [@written] }

// The word for a silent letter, both in what's typed and in what's shown.
const silence = "nothing"

pub fn describe_sounds(sounds: [Text]) -> Text {
  sounds.map(sound => if sound.is_empty() { Text(silence) } else { sound }).join(" or ")
}

pub fn Mapping.describe(self) -> Text { "{@written} → {describe_sounds(@sounds)}" }

pub table Mistake | message: Str {
  no_letters      | "Type the letters that the writer uses."
  has_space       | "A mapping is for letters inside one word, so it can't have a space."
  has_mark        | "Leave out tone and length marks. They're set aside before the mappings are used."
  no_sounds       | "Type what the letters stand for, or “nothing” if they're silent."
  not_plain       | "Write sounds in the plain letters a to z, as the chart does."
}

// Reads a list such as "t or d", "t, d" or "h or nothing".
pub fn read_sounds(typed: Str) -> List<Text> fails Mistake {
  var sounds = List<Text>()
  for word in unicode.words(typed.lower_ascii().replace(",", " ").replace("/", " ")) {
    if word == "or" { continue }
    if not word.char_list().all(c => c is 'a'..='z') { fail Mistake.not_plain }
    sound: Text = if word == silence { "" } else { word }
    if not sounds.has(sound) { sounds.push(sound) }
  }

  sounds
}

pub fn read_mapping(typed_letters: Str, typed_sounds: Str) -> Mapping fails Mistake {
  typed = letters.comparable(unicode.trim(typed_letters))
  written = letters.bare_letters(typed)
  if typed.is_empty() { fail Mistake.no_letters }
  if unicode.words(typed).size > 1 { fail Mistake.has_space }
  if written.is_empty() or letters.has_marks(typed) { fail Mistake.has_mark }

  sounds = read_sounds(typed_sounds)
  if sounds.is_empty() { fail Mistake.no_sounds }
  Mapping { written, sounds }
}

// Habits that many writers share, each of which is a few mappings.
pub table Habit  | title: Str                     | recipe: Str {
  j_and_ch       | "Writes j or ch for ts"        | "j: ts; ch: ts"
  doubled_vowels | "Doubles long vowels"          | "aa: a; ee: e; ii: i; oo: o; uu: u; vv: v"
  english_vowels | "Spells vowels as in English"  | "ah: a; ay: e; ee: i; oh: o; oo: u; uh: v"
  t_and_k        | "Mixes t with d, and k with g" | "t: t or d; k: k or g"
  aspirates      | "Writes th and kh"             | "th: t; kh: k"
  breathy_h      | "Writes h before l, w and y"   | "hl: tl or l; hw: w; hy: y"
}

pub fn Habit.mappings(self) -> List<Mapping> {
  @recipe.split_text("; ").map(entry => {
    (written, sounds) = entry.cut(':')
    read_mapping(written, sounds else "") catch _ { panic("a habit's recipe is mistyped") }
  })
}
