// Lemmas that tie a text to its list of characters.

pub proof fn same_text(a: Str, b: Str) {
  claim (a.char_list() == b.char_list()) == (a == b)

  utf8_back(a, b)
}

pub proof fn one_more(text: Str, last: Char, longer: Str) {
  require longer == "{text}{last}"

  claim longer.char_list() == text.char_list() + [last]
}
