// Draws notebooks as the page saved them while it told apart apostrophes, and the spaces and
// punctuation of English, and looks up every use of the word in them.
import ./chart { Chart }
import ./helpers
import ./refiling
import ./speller { Speller }

table Shape | word: Str {
  straight  | "a'ta"
  curly     | "a’ta"
  letter    | "aʼta"
}

// `same_as` is what a person would take it to say.
table English | text: Str   | same_as: Str {
  typed       | "it's wood" | "wood"
  pasted      | "it’s wood" | "wood"
  girl        | "a girl"    | "girl"
  stopped     | "a  girl."  | "girl"
}

table Spelled | text: Str {
  da          | "ᎠᏓ"
  ta          | "ᎠᏔ"
  de          | "ᎠᏕ"
}

data Use { shape: Shape, english: English }
data Recording { use: Use, spelled: Spelled, is_kept: Bool }

fn Use.token(self) -> Token { Token { written: @shape.word, meaning: @english.text } }

fn all_uses() -> List<Use> {
  Shape.all.flat_map(shape => English.all.map(english => Use { shape, english }))
}

// What the old page held: a spelling for each shape, or for each shape and English.
data OldRow { shape: Shape, kept_to: English?, spelled: Spelled, asked: List<English> }

fn old_rows(recordings: [Recording]) -> List<OldRow> {
  var rows = List<OldRow>()
  for Recording { use, spelled, is_kept } in recordings.chunks(6).first() else [] {
    is_exact = is_kept or rows.any(it => it.shape == use.shape and it.kept_to == use.english)
    kept_to = if is_exact { some(use.english) } else { none }
    for edit row in rows {
      is_replaced = row.kept_to == kept_to and row.spelled != spelled
      if row.shape == use.shape {
        row.asked.retain(it => it != use.english and not is_replaced)
      }
    }

    rows.retain(it => not it.asked.is_empty())
    match rows.find_where(it => it.shape == use.shape and it.kept_to == kept_to) {
      some(at) => rows[at].asked.push(use.english)
      none => rows.push(OldRow { shape: use.shape, kept_to, spelled, asked: [use.english] })
    }
  }

  rows
}

fn saved(rows: [OldRow]) -> Answers {
  var given = Answers()
  for row in rows {
    tokens = row.asked.map(english => Use { shape: row.shape, english }.token())
    given.put(Answer {
      ..helpers.answer(1, row.shape.word, row.spelled.text),
      word_key: WordKey { writer_id: 1, word: row.shape.word, meaning: row.kept_to?.text else "" },
      token: tokens[0],
      later_tokens: tokens[1..].list(),
    })
  }

  given
}

// The spellings that this use may have now, from the first of these groups that has any.
fn allowed(rows: [OldRow], use: Use) -> List<Text> {
  for_english = rows.filter(it => it.asked.any(asked => asked.same_as == use.english.same_as))
  for_any = rows.filter(it => it.kept_to is none)
  groups = [
    for_english.filter(it => it.shape == use.shape and it.asked.has(use.english)),
    for_english,
    for_any.filter(it => it.shape == use.shape),
    for_any,
  ]
  (groups.first_where(it => not it.is_empty()) else return []).map(it => Text(it.spelled.text))
}

fn found(given: Answers, use: Use) -> Answer? {
  given.find(Speller(Chart(), [], given).key_for(1, use.token()))
}

test "each old spelling stands where she gave it, and no shape of an answered word is marked" (
  recordings: List<Recording>,
) {
  rows = old_rows(recordings)
  given = refiling.refiled(saved(rows))
  for use in all_uses() {
    match found(given, use) {
      some(hers) => expect allowed(rows, use).has(hers.spelling)
      none => expect allowed(rows, use).is_empty()
    }
  }

  expect given.by_word.size <= rows.size
  expect refiling.refiled(given).by_word.values() == given.by_word.values()
}

fn expect_each_to_show(recordings: [Recording], later: [Recording]) {
  var given = refiling.refiled(saved(old_rows(recordings)))
  for Recording { use, spelled, is_kept } in later {
    exact = Speller(Chart(), [], given).key_for(1, use.token())
    given.record(Answer {
      ..helpers.answer(1, use.shape.word, spelled.text),
      word_key: if is_kept or given.by_word.has(exact) { exact } else { exact.in_any_sense() },
      token: use.token(),
    })

    given = refiling.refiled(given)
    expect found(given, use)?.spelling == spelled.text
  }
}

test "a spelling that's recorded among rivals is the one that its word then has" (
  recordings: List<Recording>,
  later: List<Recording>,
) {
  expect_each_to_show(recordings, later)
}

fn at(shape: Shape, english: English, spelled: Spelled, is_kept: Bool = false) -> Recording {
  Recording { use: Use { shape, english }, spelled, is_kept }
}

test "approving a spelling again at another shape doesn't hand that shape to a rival" {
  expect_each_to_show(
    [at(:curly, :pasted, :ta, is_kept: true), at(:straight, :typed, :da), at(:curly, :typed, :de)],
    [at(:straight, :pasted, :de, is_kept: true), at(:curly, :typed, :de)],
  )
}
