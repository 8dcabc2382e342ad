import ./helpers { answer, speller_with, writer }

const mara = writer(1, [:t_and_k])

fn passages_of(text: Str, given: [Answer] = []) -> List<Passage> {
  handout.convert(text, mara, speller_with([mara], given)).passages()
}

fn sheet_for(
  text: Str,
  given: [Answer] = [],
  checks_suggestions: Bool = false,
  just_answered: Set<WordKey> = Set(),
) -> List<Question> {
  spelled_two_ways = speller_with([mara], given).spelled_two_ways
  gather(passages_of(text, given), spelled_two_ways, checks_suggestions, just_answered)
}

fn shown(questions: [Question]) -> List<Text> {
  questions.map(it => "{it.word_key.word}/{it.word_key.meaning}/{it.choices().join(" ")}")
}

test "each marked word is asked once, in the order of the notes" {
  text = "1. Svgta ama = apple | water\nkawi svgta. = coffee and an apple"
  expect shown(sheet_for(text)) == ["svgta//", "kawi//ᎧᏫ ᎦᏫ"]
  expect shown(sheet_for(text, checks_suggestions: true)) == ["svgta//", "ama//ᎠᎹ", "kawi//ᎧᏫ ᎦᏫ"]
}

test "a word with two meanings is asked for each, and one answer doesn't settle the other" {
  text = "ata = wood\nata = young woman\nata agiha = I have wood"
  expect shown(sheet_for(text))
    == ["ata/wood/ᎠᏔ ᎠᏓ", "ata/young woman/ᎠᏔ ᎠᏓ", "ata/i have wood/ᎠᏔ ᎠᏓ"]

  given = [answer(1, "ata", "ᎠᏓ", kept_to: "wood")]
  expect shown(sheet_for(text, given)) == ["ata/young woman/ᎠᏓ ᎠᏔ", "ata/i have wood/ᎠᏓ ᎠᏔ"]
}

test "a question that was just answered keeps its place" {
  hers = answer(1, "kawi", "ᎧᏫ")
  text = "kawi\nsvgta"
  expect shown(sheet_for(text, [hers], checks_suggestions: true)) == ["svgta//"]
  expect shown(sheet_for(text, [hers], just_answered: Set.of([hers.word_key])))
    == ["kawi//", "svgta//"]
}

// With so few words and meanings, the same word often comes back with other English.
table Entry | line: Str {
  bare      | "ata"
  wood      | "Ata! = wood"
  girl      | "2.\tata\tgirl"
  toned     | "á:ta = wood"
  paired    | "ata svgta = girl | apple"
  whole     | "svgta ata = an apple tree"
  miscount  | "ata ama = wood | and | water"
  heading   | "# ata"
}

type Entries = List<Entry> where it.size <= 6

test "her sheet settles every mark, and no later answer changes an earlier one" (
  earlier: Entries,
  later: Entries,
) {
  var given = List<Answer>()
  for entries in [earlier, earlier + later] {
    text = entries.map(entry => entry.line).join("\n")
    before = passages_of(text, given).flat_map(passage => passage.words)
    for question in sheet_for(text, given) {
      hers = answer(1, question.word.token.written, "Ꭰ".repeat(given.size + 1))
      given.push(Answer { ..hers, word_key: question.word_key })
    }

    after = passages_of(text, given).flat_map(passage => passage.words)
    expect after.size == before.size and not after.any(word => word.is_undecided())
    for at, word in before {
      if word.verdict is some(:approved(_)) { expect after[at].verdict == word.verdict }
    }
  }
}

test "an answer takes no question off her sheet but its own" (entries: Entries) {
  text = entries.map(entry => entry.line).join("\n")
  asked = sheet_for(text)
  for question in asked {
    // This is one of the chart's spellings for "ata", so it puts no other word in doubt.
    hers = Answer { ..answer(1, question.word.token.written, "ᎠᏓ"), word_key: question.word_key }
    left = sheet_for(text, [hers]).map(it => it.word_key)
    expect left == asked.map(it => it.word_key).filter(it => it != question.word_key)
  }
}

// `english` is what a person would take the word's English to be.
table Use  | line: Str                   | english: Str {
  bare     | "ata"                       | "none"
  wood     | "ata = wood"                | "wood"
  girl     | "Ata agiha = girl | I have" | "girl"
  has_wood | "ata agiha = I have wood"   | "has wood"
  stopped  | "ata agiha. = I have wood." | "has wood"
  is_good  | "ata osda = she is good"    | "is good"
}

type Uses = List<Use> where it.size <= 5

fn first_words(uses: [Use], given: [Answer]) -> List<Word> {
  passages_of(uses.map(it => it.line).join("\n"), given).map(it => it.words[0])
}

fn answer_at(use: Use, spelling: Str, is_kept: Bool) -> Answer {
  Word { token, word_key, .. } = first_words([use], [])[0]
  hers = Answer { ..answer(1, "ata", spelling), token }
  if is_kept { Answer { ..hers, word_key } } else { hers }
}

test "once she has spelled a word two ways, no spelling passes for hers in other English" (
  first: Use,
  second: Use,
  is_kept: Bool,
  uses: Uses,
) {
  if first.english == second.english { return }
  var given: List<Answer> = [answer_at(first, "ᎠᏓ", is_kept), answer_at(second, "ᎠᏔ", true)]
  var asked = Map.of([(first, "ᎠᏓ"), (second, "ᎠᏔ")], ((use, it)) => (Text(use.english), Text(it)))
  text = uses.map(it => it.line).join("\n")
  lines = passages_of(text, given)
  for question in sheet_for(text, given) {
    english = uses[lines.find(question.passage) else panic("it's one of the lines")].english
    expect not asked.has(english)
    hers = answer(1, "ata", "Ꭰ".repeat(given.size))
    given.push(Answer { ..hers, word_key: question.word_key, token: question.word.token })
    asked[english] = hers.spelling
  }

  // Each use has her spelling for its own English, or else one for any meaning that's pointed out.
  found = Homographs(passages_of(text, given), speller_with([mara], given).spelled_two_ways)
  for at, word in first_words(uses, given) {
    own = asked.get(uses[at].english)
    expect word.syllabary() == (own else "ᎠᏓ") and (own is not none or not is_kept)
    expect (found.doubt(word) is some(:approved_for(_) | :two_meanings | :two_spellings))
      == (own is none)
  }
}
