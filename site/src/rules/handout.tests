import csv
import ./helpers { answer, speller_with, writer }
import ./one_answer { Answer }

const mara = writer(1, [:j_and_ch, :t_and_k])

fn converted(text: Str, given: [Answer] = []) -> Handout {
  convert(text, mara, speller_with([mara], given))
}

const lesson = """
  # Greetings
  1. O²si³yo, tò:hí:ju? = hello | how are you
  Ata svgta ata. = Wood and an apple.
  """

test "the three lines match word for word, with marks and punctuation in place" {
  expect converted(lesson).plain_text().lines() == [
    "Greetings", "",
    "1.\tᎣᏏᏲ,\tᏙᎯᏧ?", "1.\tO²si³yo,\ttò:hí:ju?", "\thello\thow are you", "",
    "[?]\t[?]\t[?].", "Ata\tsvgta\tata.", "Wood and an apple.",
  ]
  expect converted(lesson).tally() == Tally { approved: 0, suggested: 2, undecided: 3 }
}

test "an answer reaches each use of its word, and beats a suggestion" {
  handout = converted(lesson, [answer(1, "ata", "ᎠᏓ"), answer(1, "o²si³yo", "ᏏᏲ")])
  expect handout.plain_text().lines()[2] == "1.\tᏏᏲ,\tᏙᎯᏧ?"
  expect handout.plain_text().lines()[6] == "ᎠᏓ\t[?]\tᎠᏓ."
  expect handout.tally() == Tally { approved: 3, suggested: 1, undecided: 1 }
}

test "a tab in the English doesn't move the copied English to another word" {
  expect converted("ama aquaduli = cold\twater | I want").plain_text()
    == "ᎠᎹ\tᎠᏆᏚᎵ\nama\taquaduli\ncold water\tI want"
  expect converted("ama aquaduli\tI want water\t(polite)").plain_text()
    == "ᎠᎹ\tᎠᏆᏚᎵ\nama\taquaduli\nI want water (polite)"
}

// As in a spreadsheet, a quote opens a quoted cell at a cell's start, and is plain text elsewhere.
fn pasted(text: Str) -> List<List<Text>> {
  copied = converted(text).plain_text()
  csv.rows(csv.repair(copied, '\t', csv.Leniency { quotes: :allow_bare }), '\t')
}

test "quoted speech pastes with a column for each word" {
  expect pasted(`"Osiyo, nihina?" = hello | and you`)
    == [[`"ᎣᏏᏲ,`, `ᏂᎯᎾ?"`], [`"Osiyo,`, `nihina?"`], ["hello", "and you"]]
}

test "any text can be converted" (text: Text) {
  other_breaks = text.replace("\r\n", "\n")
    .char_list()
    .count(c => c is '\u{b}'..='\r' | '\u{85}' | '\u{2028}' | '\u{2029}')
  expect converted(text).rows.size <= text.lines().size + other_breaks
}

const labels: List<Text> = ["1.", "12)", "(3)", "4", "2.1", "•", "\u{f0b7}", "*", "-", "–", "—"]
const gaps: List<Text> = [" ", "\t", "\u{a0}", "\u{2003}", " \t", "\t\t", "\t "]

const scraps: List<Text> = [
  "osiyo",
  "svgta",
  "Ká:wi,",
  "water",
  "7",
  " ",
  "\t",
  "\u{a0}",
  " - ",
  " – ",
  "—",
  "=",
  " | ",
  "# ",
  "\u{feff}",
]

type Picks = List<u8> where it.size <= 16

fn one_of(choices: [Text], drawn: u8) -> Text { choices[Int(drawn) % choices.size] }

// The words with their spellings, marks and English, and then the English of whole lines.
fn reading(line: Str) -> (List<Word>, List<Text>) {
  passages = converted(line, [answer(1, "svgta", "ᏒᎦᏔ")]).passages()
  words = passages.flat_map(it => it.words.filter(word => word.verdict is not none))
  (words, passages.map(it => it.phrase.english).filter(english => not english.is_empty()))
}

test "numbers and bullets in front of a line never change how it's read" (
  in_front: List<(u8, u8)>,
  drawn: Picks,
) {
  prefix = in_front.map(((label, gap)) => one_of(labels, label) + one_of(gaps, gap)).join("")
  pieces = drawn.map(n => one_of(scraps, n))

  // A long line nearly always has an "=", so its shorter endings are tried too.
  for from in 0..=pieces.size {
    line = pieces[from..].join("")
    expect reading(prefix + line) == reading(line)
  }
}

test "a spreadsheet reads each copied cell as the handout shows it" (drawn: Picks) {
  pieces: List<Text> = [
    "ama", "svgta", "\"", "\"ama", "ama\"", " ", " ", "\t", " = ", "|", "\n", "\n# ",
  ]
  text = drawn.map(n => one_of(pieces, n)).join("")
  shown = converted(text).rows.flat_map(cells_of).map(row => row.map(it => it.replace("\t", " ")))
  expect pasted(text).filter(has_text) == shown.filter(has_text)
}

fn has_text(cells: [Text]) -> Bool { cells.any(cell => not cell.is_empty()) }

fn cells_of(row: Row) -> List<List<Text>> {
  match row {
    :heading(title) => [[title]]
    :passage(Passage { phrase, words }) => [
      words.map(word => word.syllabary()),
      words.map(word => word.token.written),
      if phrase.gloss == :word_by_word {
        words.map(word => word.token.own_english)
      } else {
        [phrase.english]
      },
    ]
  }
}
