// The rule that puts the elder's answer before any suggestion, and marks a word that's in doubt.
import ./one_answer { Answer }
import ./texts

// Only an `undecided` word is marked, and it has no spelling to show, only choices to offer her.
pub type Verdict = approved(Answer) | suggested(Text) | undecided(choices: List<Text>)

// `from_chart` has the spellings that the rules allow, each once. `precedents` has those that she
// gave to words that look or sound like this one.
pub fn decide(answer: Answer?, from_chart: [Text], precedents: [Text]) -> Verdict {
  claim if answer is some(hers) { result == :approved(hers) }
  claim if answer is none and from_chart.size != 1 { result is :undecided(_) }
  claim if answer is none and from_chart.size == 1 and precedents.all(it => it == from_chart[0]) {
    result == :suggested(from_chart[0])
  }

  // Her name is never put to a spelling that she didn't give.
  claim if result is :approved(shown) { answer == shown }

  // A suggestion never goes out unmarked while anything speaks for another spelling.
  claim if result is :suggested(shown) {
    from_chart.all(it => it == shown) and precedents.all(it => it == shown)
  }

  // She's offered every spelling that was found, and no others.
  claim if result is :undecided(choices) {
    every spelling: Text {
      choices.has(spelling) == (from_chart.has(spelling) or precedents.has(spelling))
    }
  }

  if answer is some(hers) { return :approved(hers) }
  if from_chart is [only] and precedents.all(it => it == only) { return :suggested(only) }
  :undecided(texts.distinct(precedents + from_chart))
}
