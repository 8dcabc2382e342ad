// Her answers for one word, as the page saved them while it told apart apostrophes, and the spaces
// and punctuation of English.
import ./answers { Answers }
import ./helpers
import ./one_answer { Answer }
import ./tokens { Token }
import ./word_keys { WordKey }

pub table Shape | word: Str {
  straight      | "a'ta"
  curly         | "a’ta"
  letter        | "aʼta"
}

// `same_as` is what a person would take it to say.
pub table English | text: Str   | same_as: Str {
  typed           | "it's wood" | "wood"
  pasted          | "it’s wood" | "wood"
  girl            | "a girl"    | "girl"
  stopped         | "a  girl."  | "girl"
}

pub table Spelled | text: Str {
  da              | "ᎠᏓ"
  ta              | "ᎠᏔ"
  de              | "ᎠᏕ"
}

pub data Use { shape: Shape, english: English }
pub data Recording { use: Use, spelled: Spelled, is_kept: Bool }

pub fn Use.token(self) -> Token { Token { written: @shape.word, own_english: @english.text } }

pub fn all_uses() -> List<Use> {
  Shape.all.flat_map(shape => English.all.map(english => Use { shape, english }))
}

// What the old page held: a spelling for each shape, or for each shape and English.
pub data OldRow { shape: Shape, kept_to: English?, spelled: Spelled, asked: List<English> }

pub fn old_rows(recordings: [Recording]) -> List<OldRow> {
  var rows = List<OldRow>()
  for Recording { use, spelled, is_kept } in recordings.chunks(6).first() else [] {
    is_exact = is_kept or rows.any(it => it.shape == use.shape and it.kept_to == use.english)
    kept_to = if is_exact { some(use.english) } else { none }
    for edit row in rows {
      is_replaced = row.kept_to == kept_to and row.spelled != spelled
      if row.shape == use.shape {
        row.asked.retain(it => it != use.english and not is_replaced)
      }
    }

    rows.retain(it => not it.asked.is_empty())
    match rows.find_where(it => it.shape == use.shape and it.kept_to == kept_to) {
      some(at) => rows[at].asked.push(use.english)
      none => rows.push(OldRow { shape: use.shape, kept_to, spelled, asked: [use.english] })
    }
  }

  rows
}

pub fn saved(rows: [OldRow]) -> Answers {
  var given = Answers()
  for row in rows {
    tokens = row.asked.map(english => Use { shape: row.shape, english }.token())
    given.put(Answer {
      ..helpers.answer(1, row.shape.word, row.spelled.text),
      word_key: WordKey { writer_id: 1, word: row.shape.word, meaning: row.kept_to?.text else "" },
      token: tokens[0],
      later_tokens: tokens[1..].list(),
    })
  }

  given
}
