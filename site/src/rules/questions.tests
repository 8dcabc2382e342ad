import ./helpers { answer, speller_with, writer }

const mara = writer(1, [:t_and_k])

fn passages_of(text: Str, given: [Answer] = []) -> List<Passage> {
  handout.convert(text, mara, speller_with([mara], given)).passages()
}

fn shown(questions: [Question]) -> List<Text> {
  questions.map(it => "{it.word_key.word}/{it.word_key.meaning}/{it.choices().join(" ")}")
}

test "each marked word is asked once, in the order of the notes" {
  passages = passages_of("1. Svgta ama = apple | water\nkawi svgta. = coffee and an apple")
  expect shown(gather(passages, false, Set())) == ["svgta//", "kawi//ᎧᏫ ᎦᏫ"]
  expect shown(gather(passages, true, Set())) == ["svgta//", "ama//ᎠᎹ", "kawi//ᎧᏫ ᎦᏫ"]
}

test "a word with two meanings is asked for each, and one answer doesn't settle the other" {
  text = "ata = wood\nata = young woman\nata agiha = I have wood"
  expect shown(gather(passages_of(text), false, Set()))
    == ["ata/wood/ᎠᏔ ᎠᏓ", "ata/young woman/ᎠᏔ ᎠᏓ", "ata/i have wood/ᎠᏔ ᎠᏓ"]

  passages = passages_of(text, [answer(1, "ata", "ᎠᏓ", meaning: "wood")])
  expect shown(gather(passages, false, Set())) == ["ata/young woman/ᎠᏓ ᎠᏔ", "ata/i have wood/ᎠᏓ ᎠᏔ"]
}

test "a question that was just answered keeps its place" {
  hers = answer(1, "kawi", "ᎧᏫ")
  passages = passages_of("kawi\nsvgta", [hers])
  expect shown(gather(passages, true, Set())) == ["svgta//"]
  expect shown(gather(passages, false, Set.of([hers.word_key]))) == ["kawi//", "svgta//"]
}

// With so few words and meanings, the same word often comes back with other English.
table Entry | line: Str {
  bare      | "ata"
  wood      | "Ata! = wood"
  girl      | "2.\tata\tgirl"
  toned     | "á:ta = wood"
  paired    | "ata svgta = girl | apple"
  whole     | "svgta ata = an apple tree"
  miscount  | "ata ama = wood | and | water"
  heading   | "# ata"
}

type Entries = List<Entry> where it.size <= 6

test "her sheet settles every mark, and no later answer changes an earlier one" (
  earlier: Entries,
  later: Entries,
) {
  var given = List<Answer>()
  for entries in [earlier, earlier + later] {
    text = entries.map(entry => entry.line).join("\n")
    before = passages_of(text, given).flat_map(passage => passage.words)
    for question in gather(passages_of(text, given), false, Set()) {
      hers = answer(1, question.word.token.written, "Ꭰ".repeat(given.size + 1))
      given.push(Answer { ..hers, word_key: question.word_key })
    }

    after = passages_of(text, given).flat_map(passage => passage.words)
    expect after.size == before.size and not after.any(word => word.is_undecided())
    for at, word in before {
      if word.verdict is some(:approved(_)) { expect after[at].verdict == word.verdict }
    }
  }
}

test "an answer takes no question off her sheet but its own" (entries: Entries) {
  text = entries.map(entry => entry.line).join("\n")
  asked = gather(passages_of(text), false, Set())
  for question in asked {
    // This is one of the chart's spellings for "ata", so it puts no other word in doubt.
    hers = Answer { ..answer(1, question.word.token.written, "ᎠᏓ"), word_key: question.word_key }
    left = gather(passages_of(text, [hers]), false, Set()).map(it => it.word_key)
    expect left == asked.map(it => it.word_key).filter(it => it != question.word_key)
  }
}
