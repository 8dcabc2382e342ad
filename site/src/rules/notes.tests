fn only_phrase(line: Str) -> Phrase {
  [:phrase(phrase)] = read_lines(line) else panic("that isn't one phrase")
  phrase
}

fn pairs(line: Str) -> List<Text> {
  only_phrase(line).tokens.map(token => "{token.written}/{token.own_english}")
}

test "headings are kept and blank lines aren't" {
  lines = read_lines("## At the table \r\n\r\n \u{a0}\r\nama = water\r\n")
  expect lines.size == 2 and lines[0] == :heading("At the table")
  expect read_lines("").is_empty()
}

// These are all the places where Unicode says that a line has to break.
table Ending | text: Str {
  line_feed  | "\n"
  windows    | "\r\n"
  old_mac    | "\r"
  soft       | "\u{b}"
  page       | "\u{c}"
  next_line  | "\u{85}"
  line       | "\u{2028}"
  paragraph  | "\u{2029}"
}

test "each line reads as it would alone, however it ends" (drawn: List<(u8, Ending)>) {
  samples = ["osiyo = hello", "2.\tsvgta\tapple", "ama aquaduli", "# Food", "kawi - coffee", ""]
  lines = drawn.map(((n, ending)) => (Text(samples[Int(n) % samples.size]), ending))
  notes = lines.map(((line, ending)) => line + ending.text).join("")
  expect read_lines(notes) == lines.flat_map(((line, _)) => read_lines(line))
}

test "the spaces and tabs after a number aren't a divider" {
  expect pairs("1. \tosiyo") == ["1./", "osiyo/"]
}

test "a heading in a list is still a heading, and keeps its number" {
  expect read_lines("2.\t# Food - and drink") == [:heading("2. Food - and drink")]
}

test "a line with no words is kept as it's written" {
  expect pairs("1.\t2 - 3") == ["1./", "2/", "-/", "3/"]
  expect pairs("1.\t= # water") == ["1./"] and only_phrase("1.\t= # water").english == "# water"
}

test "each divider parts the Cherokee from the English" {
  divider = each("=", " = ", "\t", "\t\t", " - ", " – ", " — ")
  expect pairs("\to-sí:-yo{divider}hello") == ["o-sí:-yo/hello"]
}

test "a dash in the English isn't a divider" {
  expect pairs("ama = water - cold") == ["ama/water - cold"]
}

test "bars give each word its own English, and a number doesn't take one" {
  expect pairs("1. ama\u{a0}aquaduli = water | I want") == ["1./", "ama/water", "aquaduli/I want"]
  expect pairs("ama aquaduli = | I want") == ["ama/", "aquaduli/I want"]
}

test "a translation of the whole phrase isn't given to any one word" {
  expect pairs("ama aquaduli = I want water") == ["ama/", "aquaduli/"]
  expect only_phrase("ama aquaduli = I want water").gloss == :whole
}

test "no guess is made when the bars don't match the words" {
  phrase = only_phrase("ama aquaduli = water | I | want")
  expect phrase.gloss == :miscounted(3, 2) and phrase.english == "water | I | want"
  expect phrase.tokens.all(token => token.own_english.is_empty())
}

test "words come back as they were written" (choices: List<u8>) {
  words = ["á:ma", "o²si³yo", "a\u{323}ta", "Wado!", "v'v", "3."]
  written = choices.map(n => Text(words[Int(n) % words.size])) + ["hawa"]
  expect only_phrase("{written.join("  ")} = a | b").tokens.map(token => token.written) == written
}

table Space | text: Str {
  plain     | " "
  no_break  | "\u{a0}"
  en_quad   | "\u{2000}"
  thin      | "\u{2009}"
  hair      | "\u{200a}"
  narrow    | "\u{202f}"
  wide      | "\u{3000}"
}

table Dash | text: Str {
  hyphen   | "-"
  en       | "–"
  em       | "—"
}

// What can stand between two words. A dash with a space on only one side divides nothing.
type Joint =
  | space(Space)
  | prefix(Space, Dash)
  | suffix(Dash, Space)
  | dash(Space, Dash, Space)
  | tab
  | equals

fn Joint.text(self) -> Text {
  match self {
    :space(space) => space.text
    :prefix(space, dash) => "{space.text}{dash.text}"
    :suffix(dash, space) => "{dash.text}{space.text}"
    :dash(before, dash, after) => "{before.text}{dash.text}{after.text}"
    :tab => "\t"
    :equals => "="
  }
}

fn Joint.strength(self) -> Int {
  match self {
    :space(_) | :prefix(_, _) | :suffix(_, _) => 0
    :dash(_, _, _) => 1
    :tab => 2
    :equals => 3
  }
}

fn joined(word: Str, joints: [Joint]) -> Text { word + joints.map(it => it.text() + word).join("") }

type Joints = List<Joint> where it.size <= 8

test "a line parts at the first of its strongest dividers, or else is all Cherokee" (
  joints: Joints,
) {
  strongest = joints.map(it => it.strength()).max() else 0
  at = joints.find_where(it => it.strength() == strongest and strongest > 0) else joints.size
  cherokee = each("", "1.\t", "4 - ") + joined("o-sí:-yo", joints[..at])
  (divider, english) = if at < joints.size {
    (joints[at].text(), joined("hello", joints[at + 1..]))
  } else {
    ("", "")
  }

  phrase = only_phrase("{cherokee}{divider}{english}")
  expect phrase.tokens.map(token => token.written) == split_at_spaces(cherokee)
  expect phrase.english == english
}
