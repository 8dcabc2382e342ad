// The second stage sets aside a word's tone and length marks, which the syllabary doesn't write.
// It works on a copy, and the handout always shows the word as it was written.
//
// This file also says when two words, or two pieces of English, compare as the same. That keeps
// their marks, and ignores capitals, an apostrophe's shape and how an accent is encoded.
import unicode
import unicode/forms

// Writers part syllables with hyphens, dots and glottal stops. No syllable runs across one.
pub fn is_break(c: Char) -> Bool { c is '-' | '\'' }

pub fn bare_letters(word: Str) -> Text {
  spec written = spelled_out(word).char_list()
  claim any bare: Text {
    is_bare_form(bare.char_list(), written) and result == unicode.nfc(bare)
  }

  unicode.nfc(without_marks(spelled_out(word).char_list()))
}

spec fn is_bare_form(bare: [Char], word: [Char]) -> Bool {
  // No letter or nasal mark is lost, added or moved, which could leave just one wrong spelling.
  bare.filter(is_sounded) == word.filter(is_sounded)
    and bare == without_tones(word.filter(c => not is_silent(c)))
}

fn without_marks(word: [Char]) -> Text {
  claim is_bare_form(result.char_list(), word)

  var letters = List<Char>(), previous = ' '
  for at, c in word {
    spec done = word[..at].filter(it => not is_silent(it))

    invariant letters == without_tones(done)
    invariant is_consonant(previous) == is_consonant(done.last() else ' ')
    invariant letters.filter(is_sounded) == word[..at].filter(is_sounded)

    // An accent on a consonant, as in "č", makes another sound and not a tone.
    if is_accent(c) and not is_consonant(previous) { continue }
    if is_spacing_mark(c) or unicode.is_default_ignorable(c) { continue }
    letters.push(usual_form(c))
    previous = c
  }

  Text.from_chars(letters)
}

spec fn is_silent(c: Char) -> Bool { is_spacing_mark(c) or unicode.is_default_ignorable(c) }

spec fn is_sounded(c: Char) -> Bool { c is 'a'..='z' | 'Ꭰ'..='Ᏽ' | '\u{303}' | '\u{328}' }

// An accent is a tone unless it's right after a consonant.
spec fn without_tones(word: [Char]) -> List<Char> {
  last = word.last() else return []
  earlier = word[..word.size - 1]
  is_tone = is_accent(last) and not is_consonant(earlier.last() else ' ')
  without_tones(earlier) + if is_tone { [] } else { [usual_form(last)] }
}

// In Cherokee, "v" is a vowel.
pub fn is_vowel(c: Char) -> Bool { c is 'a' | 'e' | 'i' | 'o' | 'u' | 'v' }

// The vowels as they can be once tone and length are set aside: plain, nasal or with two dots.
pub const written_vowels: List<Text> = "aeiouvãẽĩõũṽąęįǫųäëïöü".char_list().map(c => "{c}")

pub fn is_consonant(c: Char) -> Bool { c is 'a'..='z' and not is_vowel(c) }

// A tilde and a hook aren't here, since they mark a nasal vowel, which needs a mapping.
table is_accent(c: Char) -> Bool {
  '\u{300}' or '\u{301}' or '\u{302}' or '\u{30c}' => true  // à á â ǎ
  '\u{30b}' or '\u{30f}'              => true               // ő ȍ
  '\u{304}' or '\u{306}'              => true               // ā ă
  '\u{323}' or '\u{331}' or '\u{332}' => true               // A dot or a line below.
  else                                => false
}

fn is_spacing_mark(c: Char) -> Bool {
  is_length = c is ':' | 'ː' | 'ˑ' | '꞉' | '·'
  is_pitch = c is '0'..='9' | '¹' | '²' | '³' | '⁰' | '⁴'..='⁹' | '˥'..='˩'
  is_length or is_pitch or c is '´' | '`' | '^' | 'ˈ' | 'ˌ'
}

pub spec fn is_mark(c: Char) -> Bool { is_accent(c) or is_spacing_mark(c) }

table usual_form(c: Char) -> Char {
  'ʔ' or 'ɂ' or 'ˀ' or '?' or '’' or '‘' or 'ʼ' => '\''
  '.' or '‐' or '‑' or '–' => '-'
  else                     => c
}

// An apostrophe is straight if it's typed into the page, and curly if it's pasted.
pub fn straightened(text: Str) -> Text {
  claim is_straight_form(result, text)

  Text.from_chars(text.char_list().map(c => if c is '’' | '‘' | 'ʼ' { '\'' } else { c }))
}

pub spec fn is_straight_form(straight: Str, text: Str) -> Bool {
  opaque
  straight.char_list() == text.char_list().map(c => if is_apostrophe(c) { '\'' } else { c })
}

spec fn is_apostrophe(c: Char) -> Bool { c is '\'' | '\u{2019}' | '\u{2018}' | '\u{2bc}' }

// The text in small letters, with straight apostrophes.
pub fn plain(text: Str) -> Text { straightened(unicode.fold_simple(text)) }

// Two texts are plainly the same exactly if, in small letters, each character is the same in both
// or is an apostrophe in both.
pub proof fn only_apostrophes_are_alike(a: Str, b: Str) {
  spec (first, second) = (unicode.fold_simple(a).char_list(), unicode.fold_simple(b).char_list())
  claim (plain(a) == plain(b))
    == (first.size == second.size and every at, c in first {
      c == second[at] or (is_apostrophe(c) and is_apostrophe(second[at]))
    })

  claim if unicode.equals_no_case(a, b) { plain(a) == plain(b) }

  utf8_back(plain(a), plain(b))
}

// Two words are the same if they differ only by capitals, by an apostrophe's shape, or by how an
// accent is encoded.
pub fn comparable(text: Str) -> Text { unicode.nfc(plain(text)) }

// The same, but with each apostrophe in the same shape too.
pub fn is_typed_alike(a: Str, b: Str) -> Bool {
  unicode.nfc(unicode.fold_simple(a)) == unicode.nfc(unicode.fold_simple(b))
}

// The plain word, with each accent as a character of its own.
pub fn spelled_out(word: Str) -> Text { unicode.nfd(plain(word)) }

// Two words compare as the same exactly if they have the same letters and marks in the same places.
pub proof fn comparing_keeps_every_mark(a: Str, b: Str) {
  claim (comparable(a) == comparable(b)) == (spelled_out(a) == spelled_out(b))

  (small_a, small_b) = (plain(a), plain(b))
  forms.form_matches_spec(:nfc, small_a)
  forms.form_matches_spec(:nfc, small_b)
  forms.form_matches_spec(:nfd, small_a)
  forms.form_matches_spec(:nfd, small_b)
  forms.same_form_iff_equivalent(:nfc, small_a, small_b)
  utf8_back(comparable(a), comparable(b))
  utf8_back(spelled_out(a), spelled_out(b))
}

pub fn has_marks(word: Str) -> Bool {
  unicode.nfd(bare_letters(word)).char_count() < unicode.nfd(word).char_count()
}
