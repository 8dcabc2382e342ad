import ./helpers { answer }
import ./tokens { Token }

test "a writer stays as long as a lesson or an answer needs them" {
  var book = Notebook()
  mara = book.add_writer("Mara")
  lesson = book.add_lesson("Wood", mara) else panic("Mara is there")
  book.remove_writer(mara)
  expect book.writers.has(mara) and book.approve(answer(mara, "ata", "ᎠᏓ"))

  book.remove_lesson(lesson)
  book.remove_writer(mara)
  expect book.writers.has(mara) and book.lessons.is_empty()

  book.withdraw(answer(mara, "ata", "ᎠᏓ").word_key)
  book.remove_writer(mara)
  expect book.writers.is_empty() and not book.approve(answer(mara, "ata", "ᎠᏓ"))
  expect book.add_lesson("Wood", mara) is none and book.add_writer("Joel") != mara
}

test "a backup is compared by her spellings" {
  var book = Notebook()
  mara = book.add_writer("Mara")
  _ = book.approve(answer(mara, "ama", "ᎠᎹ"))
  _ = book.approve(answer(mara, "ata", "ᎠᏔ"))
  backup = json.try_decode<Notebook>(json.encode(book)) else panic("it reads back")
  expect backup == book

  _ = book.approve(answer(mara, "ata", "ᎠᏓ"))
  _ = book.approve(answer(mara, "svgta", "ᏒᎦᏔ"))
  expect book.answers_not_in(backup) == [answer(mara, "ata", "ᎠᏓ"), answer(mara, "svgta", "ᏒᎦᏔ")]
  expect backup.answers_not_in(book) == [answer(mara, "ata", "ᎠᏔ")]
}

test "a renamed writer's answers count as lost, unless only the capitals or an accent's form changed" {
  var book = Notebook()
  renee = book.add_writer("Ren\u{e9}e")
  _ = book.approve(answer(renee, "ama", "ᎠᎹ"))
  backup = copy book
  book.change_writer(renee, it => it.name = "RENE\u{301}E")
  expect book.answers_not_in(backup).is_empty()
  book.change_writer(renee, it => it.name = "Renee")
  expect book.answers_not_in(backup) == [answer(renee, "ama", "ᎠᎹ")]
}

test "a warning of one lost answer doesn't cover another" {
  var book = Notebook()
  mara = book.add_writer("Mara")
  backup = copy book
  _ = book.approve(answer(mara, "ata", "ᎠᏔ"))
  warned_of = book.answers_not_in(backup)
  _ = book.approve(answer(mara, "ata", "ᎠᏓ"))
  expect not book.restore(backup, warned_of) and book.answers.by_word.size == 1
  expect book.restore(backup, [answer(mara, "ata", "ᎠᏓ")]) and book == backup
}

test "a notebook's own backup loses nothing, even where one of her spellings hides another" {
  var book = Notebook()
  mara = book.add_writer("Mara")
  _ = book.approve(helpers.ata("ᎠᏔ kept to wood on 5", mara))
  _ = book.approve(helpers.ata("ᎠᏓ for wood on 7", mara))
  book.refile()
  expect book.answers.last_rival() == 1 and book.answers_not_in(book).is_empty()
}

test "a notebook that was edited to lose a writer isn't read" {
  var book = Notebook()
  _ = book.add_lesson("Wood", book.add_writer("Mara"))
  expect json.try_decode<Notebook>(json.encode(book).replace(`"writer_id":1`, `"writer_id":7`))
    is none
}

fn withdrawn(book: Notebook, writer_name: Str) -> List<Text> {
  book.withdrawals_of(writer_name).all.map(it => "{it.word} {it.spelling}")
}

test "a withdrawal is remembered once, through a new answer, a new name and the writer's removal" {
  var book = Notebook()
  mara = book.add_writer("Mara")
  for spelling in ["ᎠᏔ", "ᎠᏓ", "ᎠᏔ"] {
    _ = book.approve(answer(mara, "Ata!", spelling))
    book.withdraw(answer(mara, "ata", spelling).word_key)
  }

  book.withdraw(answer(mara, "ama", "ᎠᎹ").word_key)
  expect withdrawn(book, "MARA") == ["ata ᎠᏔ", "ata ᎠᏓ"] and withdrawn(book, "Joel").is_empty()

  book.change_writer(mara, it => it.name = "Mara W.")
  book.remove_writer(mara)
  saved = json.try_decode<Notebook>(json.encode(book)) else panic("it reads back")
  expect withdrawn(saved, each("Mara", "Mara W.")) == ["ata ᎠᏔ", "ata ᎠᏓ"]
}

test "a notebook from before withdrawals were remembered still opens" {
  saved = `{"chart":{},"writers":[],"lessons":[],"answers":{"by_word":[]},"next_id":1}`
  expect json.try_decode<Notebook>(saved) == Notebook()
}

// `english` is what a person would take the word's English to be.
table Use | own: Str | line: Str       | english: Str {
  bare    | ""       | ""              | "none"
  wood    | "wood"   | "wood | I have" | "wood"
  loud    | ""       | "WOOD"          | "wood"
  girl    | "girl"   | "girl"          | "girl"
  phrase  | ""       | "I have a girl" | "phrase"
}

fn Use.token(self) -> Token {
  Token { written: "ata", own_english: @own, line_english: @line }
}

type Reply = cancel | keep_both | correct
data Recording { use: Use, is_ada: Bool, is_for_one_meaning: Bool, reply: Reply }

test "each English keeps the last spelling that she gave it, unless that's seen and corrected" (
  recordings: List<Recording>,
) {
  var book = Notebook(), latest = Map<Text, Text>()
  mara = book.add_writer("Mara")
  for Recording { use, is_ada, is_for_one_meaning, reply } in recordings {
    exact = word_keys.key_for(mara, use.token())

    // As in the dialog, an answer that's kept to one meaning stays so.
    is_exact = is_for_one_meaning or book.answers.by_word.has(exact)
    hers = Answer {
      ..answer(mara, "ata", if is_ada { "ᎠᏓ" } else { "ᎠᏔ" }),
      word_key: if is_exact { exact } else { exact.for_any_meaning() },
      token: use.token(),
    }

    _ = book.approve(hers) catch clash {
      match reply {
        :cancel => continue
        :keep_both => expect book.approve(Answer { ..hers, word_key: exact })
        :correct => {
          expect book.approve(hers, overruled: clash.earlier)
          for shown in Use.all.filter(it => clash.earlier.tokens().has(it.token())) {
            latest.swap_remove(shown.english)
          }
        }
      }
    }

    expect refiling.refiled(book.answers) == book.answers
    latest[use.english] = hers.spelling
    for it in Use.all {
      spelling = latest.get(it.english) else continue
      expect book.answers.find(word_keys.key_for(mara, it.token()))?.spelling == spelling
    }
  }
}
