// Draws a handout's three lines. Each word is one column, so its lines wrap together.
import ../rules/handout { Handout, Passage, Word }

pub view Interlinear(handout: Handout) {
  <div class="interlinear">
    for i, row in handout.rows key i {
      match row {
        :heading(title) => <h3>{title}</h3>
        :passage(passage) => <PassageLines passage={passage}/>
      }
    }
  </div>
}

view PassageLines(passage: Passage) {
  <div class="passage">
    <div class="words">
      for i, word in passage.words key i {
        <div class="word {status(word)}"><WordLines word={word}/></div>
      }
    </div>
    if passage.phrase.gloss != :word_by_word and not passage.phrase.english.is_empty() {
      <p class="english whole">{passage.phrase.english}</p>
    }
  </div>
}

view WordLines(word: Word) {
  <span class="syllabary" lang="chr">{word.syllabary()}</span>
  <span class="pronunciation" lang="chr-Latn">{word.token.written}</span>
  <span class="english">{word.token.meaning}</span>
}

fn status(word: Word) -> Literal {
  match word.verdict else return "as-written" {
    :approved(_) => "approved"
    :suggested(_) => "suggested"
    :undecided(_) => "undecided"
  }
}
