// Draws old notebooks, and looks up every use of the word in them.
import ./helpers
import ./old_answers { English, OldRow, Recording, Shape, Spelled, Use, all_uses, old_rows, saved }
import ./refiling

// The spellings that this use may have now, from the first of these groups that has any.
fn allowed(rows: [OldRow], use: Use) -> List<Text> {
  for_english = rows.filter(it => it.asked.any(asked => asked.same_as == use.english.same_as))
  for_any = rows.filter(it => it.kept_to is none)
  groups = [
    for_english.filter(it => it.shape == use.shape and it.asked.has(use.english)),
    for_english,
    for_any.filter(it => it.shape == use.shape),
    for_any,
  ]
  (groups.first_where(it => not it.is_empty()) else return []).map(it => Text(it.spelled.text))
}

fn found(given: Answers, use: Use) -> Answer? { given.find(Lookup(given).key_for(1, use.token())) }

test "each old spelling stands where she gave it, and no shape of an answered word is marked" (
  recordings: List<Recording>,
) {
  rows = old_rows(recordings)
  given = refiling.refiled(saved(rows))
  for use in all_uses() {
    match found(given, use) {
      some(hers) => expect allowed(rows, use).has(hers.spelling)
      none => expect allowed(rows, use).is_empty()
    }
  }

  expect given.by_word.size <= rows.size
  expect refiling.refiled(given).by_word.values() == given.by_word.values()
}

fn expect_each_to_show(recordings: [Recording], later: [Recording]) {
  var given = refiling.refiled(saved(old_rows(recordings)))
  for Recording { use, spelled, is_kept } in later {
    exact = Lookup(given).key_for(1, use.token())
    given.record(Answer {
      ..helpers.answer(1, use.shape.word, spelled.text),
      word_key: if is_kept or given.by_word.has(exact) { exact } else { exact.for_any_meaning() },
      token: use.token(),
    })

    given = refiling.refiled(given)
    expect found(given, use)?.spelling == spelled.text
  }
}

test "a spelling that's recorded among rivals is the one that its word then has" (
  recordings: List<Recording>,
  later: List<Recording>,
) {
  expect_each_to_show(recordings, later)
}

fn at(shape: Shape, english: English, spelled: Spelled, is_kept: Bool = false) -> Recording {
  Recording { use: Use { shape, english }, spelled, is_kept }
}

test "approving a spelling again at another shape doesn't hand that shape to a rival" {
  expect_each_to_show(
    [at(:curly, :pasted, :ta, is_kept: true), at(:straight, :typed, :da), at(:curly, :typed, :de)],
    [at(:straight, :pasted, :de, is_kept: true), at(:curly, :typed, :de)],
  )
}
