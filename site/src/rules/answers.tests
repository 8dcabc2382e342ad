import ./helpers { answer }

fn found(given: Answers, writer_id: Int, written: Str, own_english: Str = "") -> Text {
  given.find(key_for(writer_id, Token { written, own_english }))?.spelling else "nothing"
}

test "an answer follows a word through capitals and punctuation, but not to another tone or writer" {
  var given = Answers()
  given.record(answer(1, "á:ma", "ᎠᎹ"))
  expect found(given, 1, "“A\u{301}:ma!”", "salt") == "ᎠᎹ"
  expect found(given, 1, "ama") == "nothing" and found(given, 2, "á:ma") == "nothing"
}

test "two words that are written alike can each have an answer" {
  var given = Answers()
  given.record(answer(1, "ata", "ᎠᏓ", kept_to: "wood"))
  given.record(answer(1, "ata", "ᎠᏔ"))
  expect found(given, 1, "ata", "Wood") == "ᎠᏓ" and found(given, 1, "ata", "young woman") == "ᎠᏔ"

  given.withdraw(answer(1, "ata", "ᎠᏔ").word_key)
  expect found(given, 1, "ata", "wood") == "ᎠᏓ" and found(given, 1, "ata") == "nothing"
}

test "answers read back from JSON" {
  var given = Answers()
  given.record(answer(1, "ata", "ᎠᏓ", kept_to: "wood"))
  expect json.try_decode<Answers>(json.encode(given)) == given
  expect json.try_decode<Answers>(json.encode(given).replace("ᎠᏓ", "ada")) is none
}
