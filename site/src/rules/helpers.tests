import time
import ./answers { Answer, Answers }
import ./chart { Chart }
import ./mappings { Habit }
import ./notes { Token }
import ./speller { Speller }
import ./syllabary { Spelling }
import ./writers { Writer }

// An answer for the word in any sense, unless it's given a meaning.
pub fn answer(writer_id: Int, written: Str, spelling: Str, meaning: Str = "") -> Answer {
  exact = answers.key_for(writer_id, Token { written, meaning })
  Answer {
    word_key: if meaning.is_empty() { exact.in_any_sense() } else { exact },
    spelling: Spelling.of(spelling) else panic("that isn't in the syllabary"),
    token: Token { written, meaning },
    day: time.Date.of(2027, 1, 8) else panic("that's a date"),
  }
}

pub fn writer(id: Int, habits: [Habit]) -> Writer {
  var made = Writer { id, name: "Writer {id}" }
  for habit in habits { made.add_habit(habit, made.replaced_by(habit)) }
  made
}

pub fn speller_with(all_writers: [Writer], given: [Answer]) -> Speller {
  var recorded = Answers()
  for it in given { recorded.record(it) }
  Speller(Chart(), all_writers, recorded)
}
