// The ways that the page words the English that she was asked about.
import ./one_answer { Answer }
import ./tokens { Token }

// One use's English, as part of a sentence.
pub fn quoted_english(token: Token) -> Text {
  if token.has_english() { "“{token.english()}”" } else { "the word with no English" }
}

// Each meaning is named once, as it was first written.
pub fn listed_english(tokens: [Token]) -> Text {
  var named = Map<Text, Text>()
  for token in tokens {
    _ = named.get_or_insert(token.meaning(), quoted_english(token))
  }

  named.values().join(" and ")
}

// All the English that she gave it for, and whether it's kept to that, as a join shows it.
pub fn scope_of(answer: Answer) -> Text {
  english = listed_english(answer.tokens())
  if answer.is_kept() { "only {english}" } else { "{english}, and any other meaning" }
}

// The word list's column. A word that had no English of its own is shown with its phrase's.
pub fn english_column(token: Token) -> Text {
  if token.own_english.is_empty() and not token.line_english.is_empty() {
    "in “{token.line_english}”"
  } else {
    token.own_english
  }
}
