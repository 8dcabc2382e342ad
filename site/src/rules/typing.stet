// Reads a spelling that's typed in for the elder, by someone who may have no Cherokee keyboard.
import unicode
import ./chart { Chart }
import ./division
import ./letters
import ./mappings
import ./syllabary { Spelling }

// Characters are always typed by their usual names, however the chart has been edited.
const usual_names = Chart().index()

pub table Mistake | message: Str {
  blank           | "Choose a spelling, tap it out on the chart, or type it."
  unreadable      | "That doesn't divide into the chart's syllables. Type them in full, as in “tsa-la-gi”."
  ambiguous       | "That could be divided in two ways. Put hyphens between the syllables."
}

// Takes the syllabary, the names of its characters, or a mix of the two.
pub fn read_spelling(typed: Str) -> Spelling fails Mistake {
  words = unicode.words(typed).map(read_word)
  Spelling.of(words.join(" ")) else fail Mistake.blank
}

fn read_word(typed: Str) -> Text fails Mistake {
  if syllabary.is_spelling(typed) { return typed }
  match division.divide(mappings.apply([], letters.bare_letters(typed)), usual_names) {
    [only] => only.spelling()
    [] => fail Mistake.unreadable
    else => fail Mistake.ambiguous
  }
}

expect read_spelling(" ᏍᎠ  ᏀᎢ ") == "ᏍᎠ ᏀᎢ"
expect read_spelling("Sv-ga-ta") == "ᏒᎦᏔ" and read_spelling("Ꮢgata") == "ᏒᎦᏔ"
expect read_spelling("Ꮳꮃꭹ") == "ᏣᎳᎩ"
expect read_spelling(" ") fails Mistake.blank
expect read_spelling(each("svgta", "CWY", "ᎠᎹ!", "12")) fails Mistake.unreadable
expect read_spelling("nahna") fails Mistake.ambiguous
