test "her spellings of like words are offered first, and each choice only once" {
  expect decide(none, ["ᎠᏔ", "ᎠᏓ"], ["ᎠᏓ", "ᎠᏓ"]) == :undecided(["ᎠᏓ", "ᎠᏔ"])
  expect decide(none, [], ["ᎠᏓ"]) == :undecided(["ᎠᏓ"])
}
