// Which characters are spaces, and how a text is cut at them.

// Word processors put no-break and thin spaces in what's copied from them.
pub fn is_space(c: Char) -> Bool {
  c is ' ' | '\t' | '\r' | '\n' | '\u{a0}' | '\u{2000}'..='\u{200a}' | '\u{202f}' | '\u{3000}'
}

// No visible letter or mark counts as a space.
claim every c: Char {
  if c is '!'..='~' | '\u{a1}'..='\u{1fff}' | '\u{2010}'..='\u{2027}' | '\u{2070}'..='\u{209f}' {
    not is_space(c)
  }
}

pub fn split_at_spaces(text: Str) -> List<Text> {
  // Nothing but spaces is lost, so every tone and length mark is still there, in its place.
  claim result.flat_map(piece => piece.char_list()) == text.char_list().filter(c => not is_space(c))
  claim every piece in result { not piece.is_empty() }

  // It's cut at each space and nowhere else, so no two words are joined and none is broken.
  claim result.map(piece => piece.char_list()) == runs_of(text.char_list())

  chars = text.char_list()
  runs = chars.split_where(is_space).filter(run => not run.is_empty())
  proof runs_have_all_but_spaces(chars)
  pieces = runs.map(Text.from_chars)
  proof flat_map_same(pieces, piece => piece.char_list(), runs_of(chars), run => run)
  pieces
}

// The stretches of a line between its spaces.
pub spec fn runs_of(chars: [Char]) -> List<List<Char>> {
  chars.split_where(is_space).filter(run => not run.is_empty())
}

pub proof fn runs_have_all_but_spaces(chars: [Char]) {
  claim runs_of(chars).flat_map(run => run) == chars.filter(c => not is_space(c))

  if chars.find_where(is_space) is some(end) {
    runs_have_all_but_spaces(chars[end + 1..])
    prove chars == chars[..end] + [chars[end]] + chars[end + 1..]
    prove chars[..end].filter(c => not is_space(c)) == chars[..end]
    prove chars.split_where(is_space) == [chars[..end]] + chars[end + 1..].split_where(is_space)
    prove runs_of(chars).flat_map(run => run)
      == chars[..end] + runs_of(chars[end + 1..]).flat_map(run => run)
  }
}
