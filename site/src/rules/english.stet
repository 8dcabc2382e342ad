// Tidies English so that it can be compared. What's shown is never tidied.
import ./proofs/chars
import ./punctuation { is_punctuation }
import ./spaces { is_space, split_at_spaces }
import ./tokens { Token }

// Having no English is a meaning too. Tidying takes off brackets, so no written English has it.
pub fn or_no_english(english: Str) -> Text {
  claim not result.is_empty()

  if english.is_empty() { "(no English)" } else { english }
}

// English with one space for each run of them, and without the spaces and punctuation at its ends,
// unless it has nothing else.
pub fn tidied(english: Str) -> Text {
  // An answer that's filed under an empty meaning would be for any.
  claim not result.is_empty()

  bare = unpunctuated(english)
  or_no_english(split_at_spaces(if bare.is_empty() { english } else { bare }).join(" "))
}

// Neither what's around English words nor which spaces are between them makes any difference.
pub proof fn only_its_words_count(token: Token, before: [Char], words: Str, after: [Char]) {
  require is_padded(
    if token.own_english.is_empty() { token.line_english } else { token.own_english },
    before,
    words,
    after,
  )

  claim tidied(token.english()) == split_at_spaces(words).join(" ")

  prove unpunctuated(token.english()).char_list() == words.char_list()

  chars.same_text(unpunctuated(token.english()), words)
}

fn is_filler(c: Char) -> Bool { is_space(c) or is_punctuation(c) }

// Whether the English is `words`, with nothing but spaces and punctuation before and after them.
pub spec fn is_padded(english: Str, before: [Char], words: Str, after: [Char]) -> Bool {
  middle = words.char_list()
  english.char_list() == before + middle + after
    and before.all(is_filler)
    and after.all(is_filler)
    and not middle.is_empty()
    and not is_filler(middle[0])
    and not is_filler(middle[middle.size - 1])
}

// The text without any spaces or punctuation at its ends.
pub fn unpunctuated(text: Str) -> Text {
  chars = text.char_list()
  start = chars.find_where(c => not is_filler(c)) else return ""
  Text.from_chars(chars[start..=(chars.find_last_where(c => not is_filler(c)) else start)])
}
