// The second stage sets aside a word's tone and length marks, which the syllabary doesn't write.
// It works on a copy, and the handout always shows the word as it was written.
import unicode
import unicode/forms

// Writers part syllables with hyphens, dots and glottal stops. No syllable runs across one.
pub fn is_break(c: Char) -> Bool { c is '-' | '\'' }

pub fn bare_letters(word: Str) -> Text {
  var letters = "", previous = ' '
  for c in spelled_out(word).chars {
    // An accent on a consonant, as in "č", makes another sound and not a tone.
    if is_accent(c) and not is_consonant(previous) { continue }
    if is_spacing_mark(c) or unicode.is_default_ignorable(c) { continue }
    letters.push_char(usual_form(c))
    previous = c
  }

  unicode.nfc(letters)
}

// In Cherokee, "v" is a vowel.
pub fn is_vowel(c: Char) -> Bool { c is 'a' | 'e' | 'i' | 'o' | 'u' | 'v' }

pub fn is_consonant(c: Char) -> Bool { c is 'a'..='z' and not is_vowel(c) }

// A tilde and a hook aren't here, since they mark a nasal vowel, which needs a mapping.
table is_accent(c: Char) -> Bool {
  '\u{300}' or '\u{301}' or '\u{302}' or '\u{30c}' => true  // à á â ǎ
  '\u{30b}' or '\u{30f}'              => true               // ő ȍ
  '\u{304}' or '\u{306}'              => true               // ā ă
  '\u{323}' or '\u{331}' or '\u{332}' => true               // A dot or a line below.
  else                                => false
}

fn is_spacing_mark(c: Char) -> Bool {
  is_length = c is ':' | 'ː' | 'ˑ' | '꞉' | '·'
  is_pitch = c is '0'..='9' | '¹' | '²' | '³' | '⁰' | '⁴'..='⁹' | '˥'..='˩'
  is_length or is_pitch or c is '´' | '`' | '^' | 'ˈ' | 'ˌ'
}

pub spec fn is_mark(c: Char) -> Bool { is_accent(c) or is_spacing_mark(c) }

table usual_form(c: Char) -> Char {
  'ʔ' or 'ɂ' or 'ˀ' or '?' or '’' or '‘' or 'ʼ' => '\''
  '.' or '‐' or '‑' or '–' => '-'
  else                     => c
}

// Two words are the same if they differ only by capitals, or by how an accent is encoded.
pub fn comparable(text: Str) -> Text { unicode.nfc(unicode.fold_simple(text)) }

// The word in small letters, with each accent as a character of its own.
pub fn spelled_out(word: Str) -> Text { unicode.nfd(unicode.fold_simple(word)) }

// Two words compare as the same exactly if they have the same letters and marks in the same places.
pub proof fn comparing_keeps_every_mark(a: Str, b: Str) {
  claim (comparable(a) == comparable(b)) == (spelled_out(a) == spelled_out(b))

  (small_a, small_b) = (unicode.fold_simple(a), unicode.fold_simple(b))
  forms.form_matches_spec(:nfc, small_a)
  forms.form_matches_spec(:nfc, small_b)
  forms.form_matches_spec(:nfd, small_a)
  forms.form_matches_spec(:nfd, small_b)
  forms.same_form_iff_equivalent(:nfc, small_a, small_b)
  forms.same_form_iff_equivalent(:nfd, small_a, small_b)
  utf8_back(comparable(a), comparable(b))
  utf8_back(spelled_out(a), spelled_out(b))
}

pub fn has_marks(word: Str) -> Bool {
  unicode.nfd(bare_letters(word)).char_count() < unicode.nfd(word).char_count()
}
