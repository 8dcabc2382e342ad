import time
import ./answers { Answer }
import ./notes { Token }
import ./syllabary { Spelling }

// An answer for the word in any sense, unless it's given a meaning.
pub fn answer(writer_id: Int, written: Str, spelling: Str, meaning: Str = "") -> Answer {
  Answer {
    word_key: answers.key_for(writer_id, Token { written, meaning }),
    spelling: Spelling.of(spelling) else panic("that isn't in the syllabary"),
    written,
    english: meaning,
    day: time.Date.of(2027, 1, 8) else panic("that's a date"),
  }
}
