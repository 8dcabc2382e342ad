import ./helpers

test "a saved answer for what are now two words is still found for each" {
  (whole, unclosed) = (Token { written: "osd(a)", own_english: "good" }, Token { written: "osd(a" })
  var saved = Answers()
  saved.put(Answer { ..helpers.answer(1, "osd(a", "ᎣᏍᏓ"), token: whole, later_tokens: [unclosed] })
  given = refiled(saved)
  expect given.by_word.map((word_key, it) => (word_key.word, it.tokens()))
    == [("osd(a)", [whole]), ("osd(a", [unclosed])]
  expect given.find(word_keys.key_for(1, each(whole, unclosed)))?.spelling == "ᎣᏍᏓ"
}
