import ./helpers { answer, speller_with, writer }
import ./mappings { Habit }

const mara = writer(1, [:j_and_ch, :t_and_k])
const joel = writer(2, [:english_vowels])
const usual = Chart().index()

fn verdict_on(written: Str, by: Writer, given: [Answer] = []) -> Verdict {
  speller_with([mara, joel], given).verdict(by, Token { written })
}

test "the same word in two hands gets the same suggestion" {
  expect verdict_on("Ja²lá:gi,", mara) == :suggested("ᏣᎳᎩ")
  expect verdict_on("tsah-lah-gee", joel) == :suggested("ᏣᎳᎩ")
}

test "a word with two spellings, or none, is undecided" {
  expect verdict_on("ata", mara) == :undecided(["ᎠᏔ", "ᎠᏓ"])
  expect verdict_on("jalagi", joel) == :undecided([])
}

test "an English vowel is just that before a consonant, a break or the word's end" {
  (written, spelling) = each(
    ("toh-hee-joo", "ᏙᎯᏧ"),
    ("tohheejoo", "ᏙᎯᏧ"),
    ("toh-ee-joo", "ᏙᎢᏧ"),
    ("toh.ee.joo", "ᏙᎢᏧ"),
    ("tohʔeejoo", "ᏙᎢᏧ"),
    ("yohnah", "ᏲᎾ"),
    ("wahyah", "ᏩᏯ"),
    ("ohseeyoh", "ᎣᏏᏲ"),
  )
  expect verdict_on(written, writer(2, [:j_and_ch, :english_vowels])) == :suggested(spelling)
}

test "her answer stands for a word whose h could be read in two ways" {
  hers = answer(2, "toheejoo", "ᏙᎢᏧ")
  expect verdict_on("toheejoo", writer(2, [:j_and_ch, :english_vowels]), [hers]) == :approved(hers)
}

test "her answer stands whatever the writer's habits become" (habits: List<Habit>) {
  hers = answer(1, "ahwi", "ᎠᎭᏫ")
  expect verdict_on("Ahwi.", writer(1, habits), [hers]) == :approved(hers)
}

test "her spelling is offered for another writer's word, which still waits for her" {
  expect verdict_on("suh-g-tah", joel, [answer(1, "svgta", "ᏒᎦᏔ")]) == :undecided(["ᏒᎦᏔ"])
}

test "a suggestion that she turned down isn't made again unmarked" {
  given = [answer(1, "sgwu", "ᏍᎩᏭ")]
  expect verdict_on("squoo", joel) == :suggested("ᏍᏊ")
  expect verdict_on("squoo", joel, given) == :undecided(["ᏍᎩᏭ", "ᏍᏊ"])
  expect verdict_on("sgwú:", mara, given) == :undecided(["ᏍᎩᏭ", "ᏍᏊ"])
}

test "her pick between two spellings doesn't put another word in doubt" {
  expect verdict_on("ah-dah", joel, [answer(1, "ata", "ᎠᏔ")]) == :suggested("ᎠᏓ")
  expect verdict_on("ah-dah", joel, [answer(1, "ata", "ᎠᏓ")]) == :suggested("ᎠᏓ")
}

table Row | onset: Str | glyphs: Str {
  h       | "h"        | "ᎭᎮᎯᎰᎱᎲ"
  y       | "y"        | "ᏯᏰᏱᏲᏳᏴ"
  l       | "l"        | "ᎳᎴᎵᎶᎷᎸ"
}

table Vowel | in_english: Str {
  a         | "ah"
  e         | "ay"
  i         | "ee"
  o         | "oh"
  u         | "oo"
  v         | "uh"
}

table Tone | mark: Str {
  level    | ""
  high     | "\u{301}"
  long     | ":"
  low      | "2"
}

data Spoken { row: Row, vowel: Vowel, is_in_english: Bool, tone: Tone, has_hyphen: Bool }
type SpokenWord = List<Spoken> where 1 <= it.size <= 4

test "what the elder said is among a word's spellings, however its vowels were written" (
  said: SpokenWord,
) {
  var written = "", meant = ""
  for Spoken { row, vowel, is_in_english, tone, has_hyphen } in said {
    vowel_letters = if is_in_english { vowel.in_english } else { vowel.name }
    written.add("{row.onset}{vowel_letters[..1]}{tone.mark}{vowel_letters[1..]}")
    if has_hyphen { written.add("-") }
    meant.push_char(row.glyphs.char_list()[Int(vowel)])
  }

  expect analyze(written, joel, usual).spellings().has(meant)
}
