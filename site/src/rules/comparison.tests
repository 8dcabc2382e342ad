import ./helpers { answer, ata_answers, described }
import ./withdrawals { Withdrawal }

fn compare(here: Str, backup: Str, withdrawn: [Withdrawal] = []) -> Comparison {
  Comparison(ata_answers(here), ata_answers(backup), Withdrawn(withdrawn, "Mara"))
}

fn shown(here: Str, backup: Str) -> List<Text> {
  found = compare(here, backup).findings
  disagreements = found.disagreements.map((_, it) => {
    both = if it.can_keep_both { ", or both" } else { "" }
    "{described(it.ours)} or {described(it.theirs.answer)}{both}"
  })

  disagreements
    + found.additions.map((_, it) => "new: {described(it.answer)}")
    + found.changes.map(it => "{described(it.before)} becomes {described(it.after)}")
}

const wood = "ᎠᏓ for wood on 5"

test "different spellings disagree for the same English, or if both are for any meaning" {
  expect shown(wood, "ᎠᏔ for Wood on 7") == ["{wood} or ᎠᏔ for Wood on 7"]
  expect shown(wood, "ᎠᏔ for girl on 7") == ["{wood} or ᎠᏔ for girl on 7, or both"]
  expect shown(wood, "ᎠᏔ for girl, wood on 7") == ["{wood} or ᎠᏔ for girl, wood on 7"]
  expect shown(wood, "ᎠᏔ kept to wood on 7") == ["{wood} or ᎠᏔ kept to wood on 7"]
  expect shown(wood, "ᎠᏔ kept to girl on 7") == ["new: ᎠᏔ kept to girl on 7"]
}

test "the same spelling is one answer, with all its English and the later date" {
  expect shown(wood, "ᎠᏓ for firewood on 7") == ["{wood} becomes ᎠᏓ for wood, firewood on 7"]
  expect shown(wood, "ᎠᏓ for firewood on 3") == ["{wood} becomes ᎠᏓ for wood, firewood on 5"]
  expect shown(wood, "ᎠᏓ for WOOD on 3").is_empty() and shown(wood, "").is_empty()
  expect shown(wood, "ᎠᏓ kept to girl on 7") == ["new: ᎠᏓ kept to girl on 7"]
}

test "a spelling that either kept to its meaning is kept to it, and stays for its other English" {
  expect shown(wood, "ᎠᏓ kept to wood on 3") == ["{wood} becomes ᎠᏓ kept to wood on 5"]
  expect shown("ᎠᏓ kept to wood on 5", wood).is_empty()
  expect shown("ᎠᏓ kept to wood on 5", "ᎠᏓ for wood, girl on 5") == ["new: ᎠᏓ for girl on 5"]
  expect shown("ᎠᏓ for wood, girl on 5", "ᎠᏓ kept to girl on 7")
    == ["ᎠᏓ for wood, girl on 5 becomes ᎠᏓ kept to girl on 7"]

  // This comes first, so the two that were for any meaning no longer disagree.
  expect shown("ᎠᏔ for girl on 7", "{wood}; ᎠᏔ kept to girl on 7")
    == ["new: {wood}", "ᎠᏔ for girl on 7 becomes ᎠᏔ kept to girl on 7"]
}

test "the English that no disagreement is about is listed apart" {
  expect shown("ᎠᏓ kept to wood on 5", "ᎠᏔ for wood, girl on 7")
    == ["ᎠᏓ kept to wood on 5 or ᎠᏔ for wood, girl on 7", "new: ᎠᏔ for girl on 7"]
}

test "an answer that another one hides is no disagreement with a copy of itself" {
  both = "ᎠᏔ kept to wood on 7; {wood}"
  expect ata_answers(both).by_word.size == 2 and shown(both, both).is_empty()
}

test "an answer is withdrawn only if its word and its spelling were" {
  word = each("ata", "ama")
  spelling = answer(1, word, each("ᎠᏔ", "ᎠᏓ")).spelling
  withdrawn = [Withdrawal { writer_name: "Mara", word, spelling }]
  found = compare(wood, "ᎠᏔ for wood on 7; ᎠᏔ kept to girl on 7", withdrawn).findings
  is_withdrawn = word == "ata" and spelling == "ᎠᏔ"
  expect found.additions.map((_, it) => it.is_withdrawn) == [is_withdrawn]
  expect found.disagreements.map((_, it) => it.theirs.is_withdrawn) == [is_withdrawn]
}

// `sides` has a choice for each disagreement, in the order that they're shown.
fn joined(here: Str, backup: Str, sides: [Side] = [], is_ticked: Bool = true) -> Text {
  compared = compare(here, backup)
  var choices = Choices {}
  for at, it in compared.findings.disagreements.values() { choices.sides[it] = sides[at] }
  for _, it in compared.findings.additions { choices.ticks[it] = is_ticked }
  expect compared.findings.open_disagreements(choices).is_empty()
  compared.joined(choices).by_word.values().map(described).sorted().join("; ")
}

test "of two spellings for any meaning, one goes, unless the backup's is kept to its English" {
  girl = "ᎠᏔ for girl, lady on 7"
  expect joined(wood, girl, [:ours]) == wood and joined(wood, girl, [:theirs]) == girl
  expect joined(wood, girl, [:both]) == "{wood}; ᎠᏔ kept to girl on 7; ᎠᏔ kept to lady on 7"
}

test "keeping both is no choice where they share an English" {
  found = compare(wood, "ᎠᏔ for wood on 7").findings
  choices = Choices { sides: Map.of(found.disagreements.values(), it => (it, Side.both)) }
  expect found.open_disagreements(choices).size == 1
}

test "a choice about one English leaves the rest of an answer for any meaning" {
  (general, kept) = ("ᎠᏓ for wood, fire on 5", "ᎠᏔ kept to wood on 7")
  expect joined(general, kept, [:ours]) == general and joined(wood, kept, [:theirs]) == kept
  expect joined(general, kept, [:theirs]) == "ᎠᏓ for fire on 5; {kept}"
  expect joined(kept, general, [:ours]) == "ᎠᏓ for fire on 5; {kept}"
  expect joined(kept, general, [:theirs]) == general
  expect joined(kept, general, [:ours], is_ticked: false) == kept
  expect joined(kept, general, [:theirs], is_ticked: false) == "ᎠᏓ kept to wood on 5"
}

test "an answer that's in two disagreements follows both choices" {
  backup = "ᎠᏔ for girl on 7; ᎠᏕ kept to wood on 7"
  expect joined(wood, backup, [:ours, :ours]) == wood
  expect joined(wood, backup, [:theirs, :theirs]) == backup
  expect joined(wood, backup, [:theirs, :ours]) == "ᎠᏓ kept to wood on 5; ᎠᏔ for girl on 7"
  expect joined(wood, backup, [:ours, :theirs]) == "ᎠᏕ kept to wood on 7"
  expect joined(wood, backup, [:both, :theirs]) == "ᎠᏔ kept to girl on 7; ᎠᏕ kept to wood on 7"
}

test "a spelling that's turned down for one English goes, even if she gave it there twice" {
  (twice, other) = ("ᎠᏔ kept to wood on 5; ᎠᏔ for wood, girl on 5", "ᎠᏓ kept to wood on 7")
  expect joined(twice, other, [:theirs]) == "{other}; ᎠᏔ for girl on 5"
  expect joined(other, twice, [:ours]) == "{other}; ᎠᏔ for girl on 5"
}
