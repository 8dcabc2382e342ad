import unicode
import ./helpers { answer }

fn found(given: Answers, writer_id: Int, written: Str, own_english: Str = "") -> Text {
  given.find(key_for(writer_id, Token { written, own_english }))?.spelling else "nothing"
}

test "an answer follows a word through capitals and punctuation, but not to another tone or writer" {
  var given = Answers()
  given.record(answer(1, "á:ma", "ᎠᎹ"))
  expect found(given, 1, "“A\u{301}:ma!”", "salt") == "ᎠᎹ"
  expect found(given, 1, "ama") == "nothing" and found(given, 2, "á:ma") == "nothing"
}

test "every tone or length mark makes its own word, wherever it is, and a capital makes none" {
  marks: List<Text> = [
    "",
    "\u{300}",
    "\u{301}",
    "\u{302}",
    "\u{30c}",
    "\u{30b}",
    "\u{30f}",
    "\u{304}",
    "\u{306}",
    "\u{323}",
    "\u{331}",
    ":",
    "ː",
    "·",
    "2",
    "3",
    "23",
    "²",
    "³",
    "˥",
    "´",
    "`",
    "^",
    "ˈ",
  ]
  vowel = each("a", "e", "i", "o", "u", "v")
  words = marks.flat_map(first => marks.map(last => unicode.nfc("{vowel}{first}m{vowel}{last}")))
  keys = words.map(written => key_for(1, Token { written }))
  expect Set.of(keys).size == words.size
  expect words.map(word => key_for(1, Token { written: "(“{unicode.upper(word)}?”)" })) == keys
}

test "two words that are written alike can each have an answer" {
  var given = Answers()
  given.record(answer(1, "ata", "ᎠᏓ", kept_to: "wood"))
  given.record(answer(1, "ata", "ᎠᏔ"))
  expect found(given, 1, "ata", "Wood") == "ᎠᏓ" and found(given, 1, "ata", "young woman") == "ᎠᏔ"

  given.withdraw(answer(1, "ata", "ᎠᏔ").word_key)
  expect found(given, 1, "ata", "wood") == "ᎠᏓ" and found(given, 1, "ata") == "nothing"
}

test "her spellings of like words are offered first, and each choice only once" {
  expect decide(none, ["ᎠᏔ", "ᎠᏓ"], ["ᎠᏓ", "ᎠᏓ"]) == :undecided(["ᎠᏓ", "ᎠᏔ"])
  expect decide(none, [], ["ᎠᏓ"]) == :undecided(["ᎠᏓ"])
}

test "answers read back from JSON" {
  var given = Answers()
  given.record(answer(1, "ata", "ᎠᏓ", kept_to: "wood"))
  expect json.try_decode<Answers>(json.encode(given)) == given
  expect json.try_decode<Answers>(json.encode(given).replace("ᎠᏓ", "ada")) is none
}
