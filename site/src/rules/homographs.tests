import ./helpers { answer, speller_with, writer }
import ./one_answer { Answer }
import ./tokens { Token }

const mara = writer(1, [:t_and_k])

// The doubt about each line's first word, and the meaning that its new answer starts out kept to.
fn doubts(text: Str, given: [Answer]) -> List<(Doubt?, Text)> {
  spelling = speller_with([mara], given)
  passages = handout.convert(text, mara, spelling).passages()
  found = Homographs(passages, spelling.spelled_two_ways)
  passages.map(it => (found.doubt(it.words[0]), found.key_to_record(it.words[0]).meaning))
}

test "an answer that was given for other English is pointed out" {
  hers = Answer { ..answer(1, "ata", "ᎠᏓ"), token: Token { written: "ata", own_english: "wood" } }
  expect doubts("ata = Wood\nata", [hers]) == [(none, ""), (none, "")]
  expect doubts("ata = Wood\nata\nata = young woman", [hers])
    == [(none, ""), (:unnoted, "(no english)"), (:approved_for("wood"), "young woman")]
}

test "an answer with no English is in doubt only where the word has two meanings" {
  (bare, girl) = (answer(1, "ata", "ᎠᏓ"), answer(1, "ata", "ᎠᏔ", kept_to: "girl"))
  text = "ata = wood\nata agiha = I have it"
  expect doubts(text, [bare]) == [(none, ""), (none, "")]
  expect doubts("{text}\nata = log", [bare])
    == [(:two_meanings, "wood"), (:unnoted, "i have it"), (:two_meanings, "log")]
  expect doubts(text, [bare, girl]) == [(:two_meanings, "wood"), (:two_spellings, "i have it")]
}
