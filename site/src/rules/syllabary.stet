// The characters of the Cherokee syllabary, and words that are written in them.

// This leaves out the small letters that Unicode added later, which lessons don't use.
pub fn is_character(c: Char) -> Bool { c is 'Ꭰ'..='Ᏽ' }

pub fn is_spelling(text: Str) -> Bool {
  chars = text.char_list()
  chars.any(is_character) and chars.all(c => is_character(c) or c == ' ')
}

// It may have spaces, since the elder can hear two words where an apprentice wrote one.
pub type Spelling = Text where is_spelling(it), "must be written in the syllabary"

expect is_spelling("ᎣᏏᏲ") and is_spelling("Ꮭ ᏱᎩ")
expect not is_spelling("") and not is_spelling(" ") and not is_spelling("ᎣsiᏲ")

// The Latin capitals look the same in many fonts, but they're other characters.
expect not is_spelling("CWY") and is_spelling("ᏣᎳᎩ")
