// Takes one word through all the stages, and then lets the elder's answers have the last word.
import ./answers { Answers }
import ./chart { Chart, SoundIndex }
import ./division { Division }
import ./letters
import ./mappings { Piece }
import ./one_answer { Answer }
import ./rivals { Lookup }
import ./tokens { Token }
import ./verdicts { Verdict }
import ./word_keys { WordKey }
import ./writers { Writer }

// What the rules make of a word, stage by stage.
pub data Analysis { letters: Text, pieces: List<Piece>, divisions: List<Division> }

pub fn analyze(word: Str, writer: Writer, index: SoundIndex) -> Analysis {
  claim if word.contains("..") { result.divisions.is_empty() }

  bare = letters.bare_letters(word)
  pieces = mappings.apply(writer.mappings, bare)

  // One full stop parts syllables, but several in a row may part words.
  divisions = if word.contains("..") { [] } else { division.divide(pieces, index) }
  Analysis { letters: bare, pieces, divisions }
}

pub fn Analysis.spellings(self) -> List<Text> { @divisions.map(it => it.spelling()) }

// The word's letters before and after the mappings. Words that share either are alike.
fn Analysis.readings(self) -> List<Text> {
  mapped = @pieces.map(piece => piece.sounds[0]).join("")
  [@letters, mapped].map(reading => reading.replace("-", "").replace("'", ""))
}

// `by_likeness` has each answer under the readings and spellings by which a like word will find it.
pub type Speller {
  pub readonly index: SoundIndex,
  pub readonly lookup: Lookup,
  pub readonly spelled_two_ways: Set<WordKey>,
  by_likeness: Map<Text, List<WordKey>>,
}

pub fn Speller.new(syllable_chart: Chart, all_writers: [Writer], given: Answers) -> Speller {
  claim identical(result.lookup.answers, given)
  claim result.index.is_of(syllable_chart)

  index = syllable_chart.index()
  var by_likeness = Map<Text, List<WordKey>>()
  for word_key, answer in given.by_word {
    writer = all_writers.first_where(it => it.id == word_key.writer_id) else continue
    for likeness in likenesses(answer, analyze(word_key.word, writer, index)) {
      by_likeness.get_or_insert(likeness, []).push(word_key)
    }
  }

  Speller { index, lookup: Lookup(given), spelled_two_ways: given.spelled_two_ways(), by_likeness }
}

// If she turned down every suggestion, then any word that gets one of them is in doubt too. But if
// she picked ᎠᏓ over ᎠᏔ, that says nothing against a word that can only be ᎠᏔ.
fn likenesses(answer: Answer, analysis: Analysis) -> List<Text> {
  suggested = analysis.spellings()
  overruled = if suggested.has(answer.spelling) { [] } else { suggested }
  analysis.readings() + overruled + [Text(answer.spelling)]
}

// Her answers for words that look or sound like this one, from any writer.
pub fn Speller.precedents(self, analysis: Analysis) -> List<Answer> {
  var found = Set<WordKey>()
  for likeness in analysis.readings() + analysis.spellings() {
    for word_key in @by_likeness.get(likeness) else continue { found.add(word_key) }
  }

  var precedents = List<Answer>()
  for word_key in found { precedents.push(@lookup.answers.by_word[word_key]) }
  precedents
}

pub fn Speller.verdict(self, writer: Writer, token: Token) -> Verdict {
  spec hers = @lookup.answers.find(@lookup.key_for(writer.id, token))
  spec possible = analyze(token.parts().word, writer, @index).spellings()
  claim if hers is some(answer) { result == :approved(answer) }
  claim if Lookup(@lookup.answers).printed(writer.id, token) is some(spelling) {
    result is :approved(answer) and answer.spelling == spelling
  }

  claim if hers is none { result is not :approved(_) }
  claim if hers is none and possible.size != 1 { result is :undecided(_) }
  claim if result is :suggested(spelling) { possible == [spelling] }

  // A word goes out unmarked only with a spelling that's possible, when no other one is.
  spec pieces = mappings.apply(writer.mappings, letters.bare_letters(token.parts().word))
  claim if result is :suggested(only) { division.is_the_only(only, pieces, @index) }

  // No mapping or chart can send out what may be two words, with dots between, as one.
  claim if hers is none and token.parts().word.contains("..") { result is :undecided(_) }

  // Any other word with one spelling does go out, unless it's too long or she has spelled a like
  // word another way.
  spec is_searched = pieces.size <= 100 and not token.parts().word.contains("..")
  spec alike = @precedents(analyze(token.parts().word, writer, @index))
  claim every only: Text {
    if hers is none and is_searched and division.is_the_only(only, pieces, @index) {
      (result == :suggested(only)) == alike.all(it => it.spelling == only)
    }
  }

  analysis = analyze(token.parts().word, writer, @index)
  from_chart = analysis.spellings()
  prove if from_chart.size > 1 { from_chart[0] != from_chart[1] }
  prove every only: Text {
    if is_searched and division.is_the_only(only, pieces, @index) { from_chart == [only] }
  }

  verdicts.decide(
    @lookup.answers.find(@lookup.key_for(writer.id, token)),
    from_chart,
    @precedents(analysis).map(answer => Text(answer.spelling)),
  )
}
