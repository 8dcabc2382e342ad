// One word of the notes as it was written, with the English that its line gives it. Here and
// everywhere, "English" is as it was typed, and is what's shown. A "meaning" is English as it's
// compared, and is never shown.
import json { Json }
import unicode
import ./english { or_no_english, tidied }
import ./letters
import ./punctuation { Parts }
import ./spaces { is_space }

// A run of characters between spaces. Its `own_english` is empty unless its line's is paired up
// word by word.
pub data Token { written: Text, own_english: Text = "", line_english: Text = "" }

pub Token is Json {
  own_english as "meaning"
  line_english as "context"
}

pub fn Token.parts(self) -> Parts { punctuation.parts_of(@written) }

// The best that the notes say about which word this is, where two are written alike.
pub fn Token.english(self) -> Text {
  if @own_english.is_empty() { @line_english } else { @own_english }
}

pub fn Token.has_english(self) -> Bool { not @english().char_list().all(is_space) }

// Two uses have the same English just if this is the same.
pub fn Token.meaning(self) -> Text { letters.comparable(tidied(@english())) }

// Whether the two words, and their English, are typed just the same but for capitals.
pub fn Token.is_typed_like(self, other: Token) -> Bool {
  letters.is_typed_alike(@parts().word, other.parts().word)
    and letters.is_typed_alike(or_no_english(@english()), or_no_english(other.english()))
}

// Whether it's a word with an ellipsis inside it, as one character or as full stops.
pub fn Token.may_be_two_words(self) -> Bool {
  word = @parts().word
  (word.contains("..") or word.contains("…")) and is_word(word)
}

// Numbers and bullets aren't words, and go on the handout as they are.
pub fn is_word(written: Str) -> Bool {
  spec chars = written.char_list()
  claim if chars.any(c => c is 'a'..='z' | 'A'..='Z' | 'Ꭰ'..='Ᏽ') { result }
  claim if chars.all(c => c is '0'..='9' | '.' | '(' | ')' | '•' | '*' | '-' | '–' | '—') {
    not result
  }

  written.char_list().any(unicode.is_letter)
}
