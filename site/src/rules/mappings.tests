fn mapped(mappings: [Mapping], word: Str) -> Text {
  apply(mappings, word).map(piece => piece.sounds.join("|")).join(" ")
}

test "the longest mapping wins, in whichever order they were added" {
  (c, ch) = (read_mapping("c", "k"), read_mapping("ch", "ts"))
  expect mapped([c, ch], "chaca") == "ts a k a"
  expect mapped([ch, c], "chaca") == "ts a k a"
}

test "what a mapping gives isn't mapped again" {
  expect mapped([read_mapping("oo", "u"), read_mapping("u", "v")], "oonu") == "u n v"
}

test "ah, ay, oh and uh may stand for themselves before a vowel, whoever set their mappings" {
  typed = [read_mapping("oh", "o or v"), read_mapping("eh", "e"), read_mapping("uh", "uh or v")]
  expect mapped(typed, "ohv") == "o|v|oh v" and mapped(typed, "ohą") == "o|v|oh ą"
  expect mapped(typed, "oh-a") == "o|v - a" and mapped(typed, "ohč") == "o|v č"
  expect mapped(typed, "eha") == "e a" and mapped(typed, "uha") == "uh|v a"
}

test "the pieces make up the word" (word: Text, habit: Habit) {
  expect apply(habit.mappings(), word).map(piece => piece.written).join("") == word
}

test "a mapping is read as people type it" {
  expect read_mapping(" T ", "T or d, t") == Mapping { written: "t", sounds: ["t", "d"] }
  expect read_mapping("’", "h/nothing") == Mapping { written: "'", sounds: ["h", ""] }
  expect read_mapping("u\u{303}", "v").written == "ũ"
  expect describe_sounds(["h", ""]) == "h or nothing"
}

test "a mapping that could never work is refused" {
  expect read_mapping(" ", "a") fails Mistake.no_letters
  expect read_mapping("a h", "a") fails Mistake.has_space
  expect read_mapping(each("á", "a:", "2"), "a") fails Mistake.has_mark
  expect read_mapping("j", " or ") fails Mistake.no_sounds
  expect read_mapping("j", "Ꮳ") fails Mistake.not_plain
}
