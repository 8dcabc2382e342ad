// Helpers for lists of any texts.

// Each text once, in the order that they first come.
pub fn distinct(texts: [Text]) -> List<Text> {
  claim every text: Text { result.has(text) == texts.has(text) }

  var found = List<Text>()
  for text in texts {
    if not found.has(text) { found.push(text) }
  }

  found
}
