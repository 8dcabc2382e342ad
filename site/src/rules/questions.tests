import ./helpers { answer, speller_with, writer }

const mara = writer(1, [:t_and_k])

fn passages_of(text: Str, given: [Answer] = []) -> List<Passage> {
  handout.convert(text, mara, speller_with([mara], given)).passages()
}

fn shown(questions: [Question]) -> List<Text> {
  questions.map(it => "{it.word_key.word}/{it.word_key.meaning}/{it.choices().join(" ")}")
}

test "each marked word is asked once, in the order of the notes" {
  passages = passages_of("1. Svgta ama = apple | water\nkawi svgta. = coffee and an apple")
  expect shown(gather(passages, false, Set())) == ["svgta//", "kawi//ᎧᏫ ᎦᏫ"]
  expect shown(gather(passages, true, Set())) == ["svgta//", "ama//ᎠᎹ", "kawi//ᎧᏫ ᎦᏫ"]
}

test "a word with two meanings is asked for each, and one answer doesn't settle the other" {
  text = "ata = wood\nata = young woman\nata agiha = I have wood"
  expect shown(gather(passages_of(text), false, Set()))
    == ["ata/wood/ᎠᏔ ᎠᏓ", "ata/young woman/ᎠᏔ ᎠᏓ", "ata/i have wood/ᎠᏔ ᎠᏓ"]

  passages = passages_of(text, [answer(1, "ata", "ᎠᏓ", meaning: "wood")])
  expect shown(gather(passages, false, Set())) == ["ata/young woman/ᎠᏓ ᎠᏔ", "ata/i have wood/ᎠᏓ ᎠᏔ"]
}

test "a question that was just answered keeps its place" {
  hers = answer(1, "kawi", "ᎧᏫ")
  passages = passages_of("kawi\nsvgta", [hers])
  expect shown(gather(passages, true, Set())) == ["svgta//"]
  expect shown(gather(passages, false, Set.of([hers.word_key]))) == ["kawi//", "svgta//"]
}
