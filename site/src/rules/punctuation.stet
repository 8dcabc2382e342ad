// Parts a word from the punctuation around it.
import unicode
import ./letters
import ./proofs/chars
import ./spaces

// A word, and the punctuation on each side of it.
pub data Parts { opening: Text, word: Text, closing: Text }

// Colons, apostrophes and hyphens aren't in this list, since they say how a word sounds.
pub fn is_punctuation(c: Char) -> Bool {
  c is '.' | ',' | ';' | '!' | '?' | '…' | '"' | '“' | '”' | '(' | ')' | '[' | ']' | '/' | '*' | '•'
}

// No letter is punctuation, so none is ever left out of a word's key.
claim every c: Char { not (is_punctuation(c) and unicode.is_letter(c)) }

// A tone or length mark at a word's end is never taken for punctuation, or for a space.
claim every c: Char {
  if letters.is_mark(c) or letters.is_break(c) { not is_punctuation(c) and not spaces.is_space(c) }
}

pub fn parts_of(written: Str) -> Parts {
  // Nothing but punctuation is set apart.
  spec opening = result.opening.char_list()
  spec word = result.word.char_list()
  spec closing = result.closing.char_list()
  claim opening + word + closing == written.char_list()
  claim opening.all(is_punctuation) and closing.all(is_punctuation)

  // The word has each bracket that pairs with one inside it, and ends in no other punctuation.
  spec whole = written.char_list()
  spec from = opening.size
  spec to = opening.size + word.size
  claim word.is_empty() or (can_end_a_word(whole, from) and can_end_a_word(whole, to - 1))
  claim every at in 0..whole.size {
    if is_inside(whole, at) and partner(whole, at) is some(other) { from <= other < to }
  }

  chars = written.char_list()
  first = chars.find_where(c => not is_punctuation(c)) else chars.size
  after = (chars.find_last_where(c => not is_punctuation(c)) else chars.size - 1) + 1

  // The word takes in each bracket that pairs with one inside it, as in "osd(a)".
  var start = first, end = after
  for at in first..after {
    invariant 0 <= start <= first and after <= end <= chars.size
    invariant start == end or (can_end_a_word(chars, start) and can_end_a_word(chars, end - 1))
    invariant every done in first..at {
      if partner(chars, done) is some(other) { start <= other < end }
    }

    other = partner(chars, at) else continue
    start = min(start, other)
    end = max(end, other + 1)
  }

  Parts {
    opening: Text.from_chars(chars[..start]),
    word: Text.from_chars(chars[start..end]),
    closing: Text.from_chars(chars[end..]),
  }
}

// Whether there's more than punctuation on both sides of this place, counting itself.
spec fn is_inside(chars: [Char], at: Int) -> Bool {
  (any before in 0..=at { not is_punctuation(chars[before]) })
    and any after in at..chars.size { not is_punctuation(chars[after]) }
}

spec fn can_end_a_word(chars: [Char], place: Int) -> Bool {
  0 <= place < chars.size
    and (not is_punctuation(chars[place])
      or any at in 0..chars.size { is_inside(chars, at) and partner(chars, at) == place })
}

// The bracket that a bracket pairs with, and which way to look for it.
table mate_of(c: Char) -> (Char, Int)? {
  '('  => (')', 1)
  '['  => (']', 1)
  ')'  => ('(', -1)
  ']'  => ('[', -1)
  else => none
}

// Where the bracket that's here is closed, or was opened.
fn partner(chars: [Char], at: Int) -> Int? {
  claim if result is some(other) {
    0 <= other < chars.size
      and (chars[min(at, other)], chars[max(at, other)]) is ('(', ')') | ('[', ']')
  }

  bracket = try chars.get(at)
  (mate, step) = try mate_of(bracket)
  var depth = 0
  for distance in 1..chars.size {
    place = at + step * distance
    c = try chars.get(place)
    if c == mate and depth == 0 { return place }
    if c == mate { depth -= 1 }
    if c == bracket { depth += 1 }
  }

  none
}

pub spec fn has_plain_ends(word: [Char]) -> Bool {
  word.size > 0 and not is_punctuation(word[0]) and not is_punctuation(word[word.size - 1])
}

// Whether no bracket within the stretch pairs with one outside it.
pub spec fn keeps_to_itself(chars: [Char], from: Int, to: Int) -> Bool {
  every at in from..to {
    if partner(chars, at) is some(other) { from <= other < to }
  }
}

// Whatever other punctuation is put around a word, the word that's found is the same.
pub proof fn punctuation_is_set_apart(written: Str, opening: [Char], word: Str, closing: [Char]) {
  require written.char_list() == opening + word.char_list() + closing
  require opening.all(is_punctuation) and closing.all(is_punctuation)
  require has_plain_ends(word.char_list())
  require keeps_to_itself(written.char_list(), opening.size, opening.size + word.char_list().size)

  claim parts_of(written).word == word

  chars.same_text(parts_of(written).word, word)
}
