import time
import ./answers { Answers }
import ./chart { Chart }
import ./mappings { Habit }
import ./one_answer { Answer }
import ./speller { Speller }
import ./syllabary { Spelling }
import ./tokens { Token }
import ./word_keys
import ./writers { Writer }

// An answer for any meaning, unless it's `kept_to` some English.
pub fn answer(writer_id: Int, written: Str, spelling: Str, kept_to: Str = "") -> Answer {
  exact = word_keys.key_for(writer_id, Token { written, own_english: kept_to })
  Answer {
    word_key: if kept_to.is_empty() { exact.for_any_meaning() } else { exact },
    spelling: Spelling.of(spelling) else panic("that isn't in the syllabary"),
    token: Token { written, own_english: kept_to },
    day: time.Date.of(2027, 1, 8) else panic("that's a date"),
  }
}

// Reads an answer for "ata", such as "ᎠᏓ for wood, girl on 5" or "ᎠᏔ kept to wood on 7".
pub fn ata(written: Str, writer_id: Int = 1) -> Answer {
  words = written.replace(",", "").words().list()
  is_kept = words[1] == "kept"
  english = words[(if is_kept { 3 } else { 2 })..words.size - 2]
  tokens = english.map(own_english => Token { written: "ata", own_english })
  Answer {
    ..answer(writer_id, "ata", words[0], if is_kept { english[0] } else { "" }),
    token: tokens[0],
    later_tokens: tokens[1..].list(),
    day: time.Date.of(2027, 1, words[words.size - 1].to_int() else 0) else panic("that's no date"),
  }
}

// Writes an answer as `ata` reads it.
pub fn described(hers: Answer) -> Text {
  english = hers.tokens().map(it => it.own_english).join(", ")
  "{hers.spelling} {if hers.is_kept() { "kept to" } else { "for" }} {english} on {hers.day.day}"
}

// The answers for "ata", with semicolons between.
pub fn ata_answers(written: Str) -> Answers {
  var given = Answers()
  for it in written.split_text("; ") {
    if not it.is_empty() { given.record(ata(it)) }
  }

  given
}

pub fn writer(id: Int, habits: [Habit]) -> Writer {
  var made = Writer { id, name: "Writer {id}" }
  for habit in habits { made.add_habit(habit, made.replaced_by(habit)) }
  made
}

pub fn speller_with(all_writers: [Writer], given: [Answer]) -> Speller {
  var recorded = Answers()
  for it in given { recorded.record(it) }
  Speller(Chart(), all_writers, recorded)
}
