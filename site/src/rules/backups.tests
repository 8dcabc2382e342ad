// Draws a notebook and a backup that grew from the same one, and reads what each prints wherever
// she gave a spelling here.
import json
import ./comparison { Side }
import ./handout
import ./notebook { Notebook }
import ./old_answers { Recording }
import ./one_answer { Answer }
import ./preview { Choices, Preview }
import ./speller { Speller }
import ./tokens { Token }

type Recordings = List<Recording> where it.size <= 3
data Trial { shared: Recordings, here: Recordings, there: Recordings }

fn notebook_of(recordings: [Recording]) -> Notebook {
  var book = Notebook()
  _ = book.add_writer("Mara")
  given = json.encode(old_answers.saved(old_answers.old_rows(recordings)))
  notebook.read_saved(json.encode(book).replace(`{"by_word":[]}`, given)) else panic("it reads")
}

fn Trial.notebooks(self) -> (Notebook, Notebook) {
  (notebook_of(@shared + @here), notebook_of(@shared + @there))
}

fn printed(book: Notebook, uses: [Token]) -> List<Text> {
  spelling = Speller(book.chart, book.writers.values(), book.answers)
  uses.map(token => handout.convert_token(token, book.writers[1], spelling).syllabary())
}

fn has_row(book: Notebook, row: Answer) -> Bool {
  book.answers.by_word.any((word_key, it) => {
    it.spelling == row.spelling and word_key.meaning == row.word_key.meaning
  })
}

test "the warning counts just the rows that a backup lacks, or would print differently" (
  trials: List<Trial>,
) {
  for trial in trials {
    (here, backup) = trial.notebooks()
    lost = here.answers.by_word.values().filter(row => {
      not has_row(backup, row) or printed(backup, row.tokens()) != printed(here, row.tokens())
    })

    expect here.answers_not_in(backup) == lost
  }
}

data Picks { sides: (Side, Side, Side), ticks: (Bool, Bool) }

// Makes a choice for each disagreement, and returns what the person saw and did.
fn join(edit here: Notebook, backup: Notebook, picks: Picks) -> (Preview, Choices) {
  shown = Preview(here, backup)
  var choices = Choices {}
  for share in shown.shares {
    for at, it in share.answers.disagreements.values() {
      side = [picks.sides.0, picks.sides.1, picks.sides.2][at % 3]
      choices.answers.sides[it] = if side == :both and not it.can_keep_both { :ours } else { side }
    }

    for at, it in share.answers.additions.values() {
      choices.answers.ticks[it] = [picks.ticks.0, picks.ticks.1][at % 2]
    }
  }

  expect here.join(backup, shown, choices)
  here.refile()
  (shown, choices)
}

test "a join changes nothing that prints where she gave a spelling here, unless that was chosen" (
  trials: List<(Trial, Picks)>,
) {
  for (trial, picks) in trials {
    (here, backup) = trial.notebooks()
    var joined = copy here
    (_, choices) = join(edit joined, backup, picks)
    for token in here.answers.by_word.values().flat_map(row => row.tokens()) {
      meaning = token.meaning()
      is_given_up = choices.answers.sides.any((shown, side) => {
        side == :theirs
          and [Text(shown.ours.spelling)] == printed(here, [token])
          and shown.ours.tokens().any(it => it.meaning() == meaning)
          and (shown.word_key.meaning.is_empty() or shown.word_key.meaning == meaning)
      })

      expect is_given_up or printed(joined, [token]) == printed(here, [token])
    }
  }
}

fn has_rivals(book: Notebook) -> Bool { book.answers.last_rival() > 0 }

test "a join makes no rivals, and leaves a word alone if it's in both notebooks and has any" (
  trials: List<(Trial, Picks)>,
) {
  for (trial, picks) in trials {
    (here, backup) = trial.notebooks()
    if here.answers.by_word.is_empty() { continue }
    var joined = copy here
    (shown, choices) = join(edit joined, backup, picks)
    if has_rivals(here) or has_rivals(backup) {
      expect joined == here and choices == Choices {}

      // It's only passed over in silence if either notebook could take the other's place.
      if shown.is_empty() and not backup.answers.by_word.is_empty() {
        expect here.answers_not_in(backup).is_empty() and backup.answers_not_in(here).is_empty()
      }
    } else {
      expect not has_rivals(joined)
    }
  }
}
