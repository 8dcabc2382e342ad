test "punctuation is set apart, but a length mark or a glottal stop isn't" {
  expect parts_of("(“hawa:,”)") == Parts { opening: "(“", word: "hawa:", closing: ",”)" }
  expect parts_of("a?a'?") == Parts { opening: "", word: "a?a'", closing: "?" }
}

table Bit | text: Str {
  letters | "gw"
  round   | "(a)"
  square  | "[í:]"
  nested  | "((h)[a])"
  stopped | "(a?)"
}

type Bits = List<Bit> where it.size <= 2
type Signs = List<u8> where it.size <= 3

fn text_of(signs: Signs) -> Text {
  ignored = `()[].,?“"`.char_list()
  Text.from_chars(signs.map(n => ignored[Int(n) % ignored.size]))
}

test "a word keeps the brackets around its own letters, and none of the punctuation around it" (
  opening: Signs,
  first: Bits,
  last: Bits,
  closing: Signs,
) {
  word = (first + [Bit.letters] + last).map(it => Text(it.text)).join("")
  whole = Parts { opening: text_of(opening), word, closing: text_of(closing) }
  expect parts_of("{whole.opening}{word}{whole.closing}") == whole
}

test "a bracket that pairs with none inside the word is set apart" {
  (written, word) = each(
    ("(a)", "a"),
    ("osda)", "osda"),
    ("osd(a]", "osd(a"),
    ("osd(a()", "osd(a"),
    ("(svg(a)ta)", "svg(a)ta"),
    ("(osd(a)", "osd(a)"),
    ("()", ""),
  )
  expect parts_of(written).word == word
}

test "a token's parts make up what was written" (written: Text) {
  parts = parts_of(written)
  expect "{parts.opening}{parts.word}{parts.closing}" == written
}
