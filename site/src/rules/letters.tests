test "each way of marking tone and length is set aside" {
  word = each("Ama", "á:ma", "a\u{301}ma", "a²³ma³", "a23ma3", "ạmǎ", "āːmȁ", "a\u{200b}ma")
  expect bare_letters(word) == "ama"
}

test "v takes a tone as any vowel does" { expect bare_letters("v\u{301}:ṿ") == "vv" }

test "a mark that changes the sound is kept for the mappings" {
  expect bare_letters("Čá:ląũ") == "čaląũ"
}

test "glottal stops and hyphens each get one form" {
  expect bare_letters("aʔa’a?a.a‑a") == "a'a'a'a-a-a"
}

test "the syllabary isn't put in small letters" {
  expect bare_letters("ᎣᏏᏲ") == "ᎣᏏᏲ" and bare_letters("Ꭳꮟᏺ") == "ᎣᏏᏲ"
}

test "the four apostrophes are one sign, and no other sign is one of them" {
  expect comparable(each("a'ta", "A’ta", "a‘ta", "aʼta")) == "a'ta"
  other = each("ata", "at’a", "a’’ta", "aʔta", "a-ta", "á’ta", "a:’ta", "aʻta", "a′ta", "a`ta")
  expect comparable(other) != "a'ta"
}

test "a tone makes another word, and a capital doesn't" {
  expect comparable("Á:ma") == comparable("a\u{301}:ma")
  expect comparable("á:ma") != comparable("ama")
}
