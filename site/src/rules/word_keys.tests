import unicode

test "every tone or length mark makes its own word, wherever it is, and a capital makes none" {
  marks: List<Text> = [
    "",
    "\u{300}",
    "\u{301}",
    "\u{302}",
    "\u{30c}",
    "\u{30b}",
    "\u{30f}",
    "\u{304}",
    "\u{306}",
    "\u{323}",
    "\u{331}",
    ":",
    "ː",
    "·",
    "2",
    "3",
    "23",
    "²",
    "³",
    "˥",
    "´",
    "`",
    "^",
    "ˈ",
  ]
  vowel = each("a", "e", "i", "o", "u", "v")
  words = marks.flat_map(first => marks.map(last => unicode.nfc("{vowel}{first}m{vowel}{last}")))
  keys = words.map(written => key_for(1, Token { written }))
  expect Set.of(keys).size == words.size
  expect words.map(word => key_for(1, Token { written: "(“{unicode.upper(word)}?”)" })) == keys
}
