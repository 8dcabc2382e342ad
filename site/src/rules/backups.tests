// Draws a notebook and a backup that grew from the same one, and reads what each prints wherever
// she gave a spelling here.
import json
import ./answers { Answer }
import ./handout
import ./notebook { Notebook }
import ./notes { Token }
import ./old_answers { Recording }
import ./speller { Speller }

type Recordings = List<Recording> where it.size <= 3
data Trial { shared: Recordings, here: Recordings, there: Recordings }

fn notebook_of(recordings: [Recording]) -> Notebook {
  var book = Notebook()
  _ = book.add_writer("Mara")
  given = json.encode(old_answers.saved(old_answers.old_rows(recordings)))
  notebook.read_saved(json.encode(book).replace(`{"by_word":[]}`, given)) else panic("it reads")
}

fn Trial.notebooks(self) -> (Notebook, Notebook) {
  (notebook_of(@shared + @here), notebook_of(@shared + @there))
}

fn printed(book: Notebook, uses: [Token]) -> List<Text> {
  spelling = Speller(book.chart, book.writers.values(), book.answers)
  uses.map(token => handout.convert_token(token, book.writers[1], spelling).syllabary())
}

fn has_row(book: Notebook, row: Answer) -> Bool {
  book.answers.by_word.any((word_key, it) => {
    it.spelling == row.spelling and word_key.meaning == row.word_key.meaning
  })
}

test "the warning counts just the rows that a backup lacks, or would print differently" (
  trials: List<Trial>,
) {
  for trial in trials {
    (here, backup) = trial.notebooks()
    lost = here.answers.by_word.values().filter(row => {
      not has_row(backup, row) or printed(backup, row.tokens()) != printed(here, row.tokens())
    })

    expect here.answers_not_in(backup) == lost
  }
}
