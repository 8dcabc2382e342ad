// Draws ways of typing a line's English, and reads which of her spellings the handout prints.
import ./handout { Word }
import ./helpers { answer, speller_with, writer }
import ./one_answer { Answer }

const mara = writer(1, [])

// These are all different, so a sign between two words counts, and so does having a space at all.
table Meaning | words: Str       | spelling: Str {
  wood        | "wood"           | "ᎠᏓ"
  a_girl      | "I have a girl"  | "ᎠᏔ"
  run_on      | "I have agirl"   | "ᎠᏕ"
  with_comma  | "I have, a girl" | "ᎠᏖ"
  with_colon  | "wood:"          | "ᎠᏗ"
}

table Gap  | text: Str {
  space    | " "
  tab      | "\t"
  no_break | "\u{a0}"
  thin     | "\u{2009}"
}

type Gaps = List<Gap> where 1 <= it.size <= 3
type Signs = List<u8> where it.size <= 3
data Typing { gaps: (Gaps, Gaps, Gaps), opening: Signs, closing: Signs, is_in_phrase: Bool }

fn text_of(signs: Signs) -> Text {
  ignored = ". ,;!?…\"“”()[]/*•\u{a0}".char_list()
  Text.from_chars(signs.map(n => ignored[Int(n) % ignored.size]))
}

fn Typing.line(self, meaning: Meaning) -> Text {
  gaps = [@gaps.0, @gaps.1, @gaps.2].map(run => run.map(it => Text(it.text)).join(""))
  var english = text_of(@opening)
  for at, word in meaning.words.split_text(" ") {
    if at > 0 { english.add(gaps[at - 1]) }
    english.add(word)
  }

  "{if @is_in_phrase { "ata agiha" } else { "ata" }} = {english}{text_of(@closing)}"
}

fn first_word(line: Str, given: [Answer]) -> Word {
  handout.convert(line, mara, speller_with([mara], given)).passages()[0].words[0]
}

test "each English prints her spelling for it, however its spaces and its ends are typed" (
  asked: Typing,
  later: Typing,
) {
  given = Meaning.all.map(meaning => {
    Word { token, word_key, .. } = first_word(asked.line(meaning), [])
    Answer { ..answer(1, "ata", meaning.spelling), word_key, token }
  })

  for meaning in Meaning.all {
    expect first_word(later.line(meaning), given).syllabary() == meaning.spelling
  }
}
