fn only_phrase(line: Str) -> Phrase {
  [:phrase(phrase)] = read_lines(line) else panic("that isn't one phrase")
  phrase
}

fn pairs(line: Str) -> List<Text> {
  only_phrase(line).tokens.map(token => "{token.written}/{token.meaning}")
}

test "headings are kept and blank lines aren't" {
  lines = read_lines("## At the table \r\n\r\n \u{a0}\r\nama = water\r\n")
  expect lines.size == 2 and lines[0] == :heading("At the table")
  expect read_lines("").is_empty()
}

test "the spaces and tabs after a number aren't a divider" {
  expect pairs("1. \tosiyo") == ["1./", "osiyo/"]
}

test "a heading in a list is still a heading, and keeps its number" {
  expect read_lines("2.\t# Food - and drink") == [:heading("2. Food - and drink")]
}

test "a line with no words is kept as it's written" {
  expect pairs("1.\t2 - 3") == ["1./", "2/", "-/", "3/"]
  expect pairs("1.\t= # water") == ["1./"] and only_phrase("1.\t= # water").english == "# water"
}

test "each divider parts the Cherokee from the English" {
  divider = each("=", " = ", "\t", "\t\t", " - ", " – ", " — ")
  expect pairs("\to-sí:-yo{divider}hello") == ["o-sí:-yo/hello"]
}

test "a dash in the English isn't a divider" {
  expect pairs("ama = water - cold") == ["ama/water - cold"]
}

test "bars give each word its own English, and a number doesn't take one" {
  expect pairs("1. ama\u{a0}aquaduli = water | I want") == ["1./", "ama/water", "aquaduli/I want"]
  expect pairs("ama aquaduli = | I want") == ["ama/", "aquaduli/I want"]
}

test "a translation of the whole phrase isn't given to any one word" {
  expect pairs("ama aquaduli = I want water") == ["ama/", "aquaduli/"]
  expect only_phrase("ama aquaduli = I want water").gloss == :whole
}

test "no guess is made when the bars don't match the words" {
  phrase = only_phrase("ama aquaduli = water | I | want")
  expect phrase.gloss == :miscounted(3, 2) and phrase.english == "water | I | want"
  expect phrase.tokens.all(token => token.meaning.is_empty())
}

test "punctuation is set apart, but a length mark or a glottal stop isn't" {
  expect Token { written: "(“hawa:,”)" }.parts()
    == Parts { opening: "(“", word: "hawa:", closing: ",”)" }
  expect Token { written: "a?a'?" }.parts() == Parts { opening: "", word: "a?a'", closing: "?" }
}

test "a token's parts make up what was written" (written: Text) {
  parts = Token { written }.parts()
  expect "{parts.opening}{parts.word}{parts.closing}" == written
}

test "words come back as they were written" (choices: List<u8>) {
  words = ["á:ma", "o²si³yo", "a\u{323}ta", "Wado!", "v'v", "3."]
  written = choices.map(n => Text(words[Int(n) % words.size])) + ["hawa"]
  expect only_phrase("{written.join("  ")} = a | b").tokens.map(token => token.written) == written
}
