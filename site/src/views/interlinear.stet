// Draws a handout's three lines. Each word is one column, so its lines wrap together.
import ../rules/handout { Handout, Passage, Word }
import ../rules/homographs { Doubt, Homographs }
import ../rules/wording

// With `homographs` it's a draft, where each word is a button that sends `on.pick`, and doubtful
// lines get a note.
pub view Interlinear(handout: Handout, homographs: Homographs? = none, on.pick: Word) {
  <div class="interlinear">
    for i, row in handout.rows key i {
      match row {
        :heading(title) => <h3>{title}</h3>
        :passage(passage) => <PassageLines
          passage={passage}
          homographs={homographs}
          on.pick={on.pick(value)}
        />
      }
    }
  </div>
}

view PassageLines(passage: Passage, homographs: Homographs?, on.pick: Word) {
  <div class="passage" class.long={is_long(passage)}>
    <div class="words">
      for i, word in passage.words key i {
        if homographs is not none and word.verdict is not none {
          <button
            type="button"
            class="plain word {status(word)}"
            aria-label="{word.token.written} {word.syllabary()}, {status(word)}"
            on.click={on.pick(word)}
          >
            <WordLines word={word}/>
          </button>
        } else {
          <div class="word {status(word)}"><WordLines word={word}/></div>
        }
      }
    </div>
    if passage.phrase.gloss != :word_by_word and not passage.phrase.english.is_empty() {
      <p class="english whole">{passage.phrase.english}</p>
    }
    if homographs is some(found) { <Doubts passage={passage} homographs={found}/> }
  </div>
}

view Doubts(passage: Passage, homographs: Homographs) {
  if passage.phrase.gloss is :miscounted(parts, words) {
    <p class="doubt">
      "This line has {words.with_noun("word", "words")} but {parts} pieces of English, so they aren't paired up."
    </p>
  }
  for i, word in passage.words key i {
    if word.token.may_be_two_words() {
      <p class="doubt">"If “{word.token.parts().word}” is two words, add a space between them."</p>
    }
    for rival in word.rivals key rival.word_key.id() {
      <p class="doubt">
        "She also approved {rival.spelling} for “{rival.token.parts().word}”, when asked about {wording.listed_english(rival.tokens())}. Ask her which is right here. If one is a mistake, withdraw it from the word list."
      </p>
    }
    if homographs.doubt(word) is some(doubt)
        and note_for(doubt, word.token.parts().word) is some(note) {
      <p class="doubt">{note}</p>
    }
  }
}

fn note_for(doubt: Doubt, word: Str) -> Text? {
  match doubt {
    :approved_for(english) => "She approved “{word}” when it meant “{english}”. If this is another word, select it and ask her."
    :two_meanings => "“{word}” has more than one meaning here, and she wasn't asked about this one. If it's another word, select it and ask her."
    :two_spellings => "She has spelled “{word}” more than one way, and wasn't asked about this use. If it's another word, select it and ask her."
    :unnoted => none
  }
}

view WordLines(word: Word) {
  <span class="syllabary" lang="chr">{word.syllabary()}</span>
  <span class="pronunciation" lang="chr-Latn">{word.token.written}</span>
  <span class="english">{word.token.own_english}</span>
}

fn status(word: Word) -> Literal {
  match word.verdict else return "as-written" {
    :approved(_) => "approved"
    :suggested(_) => "suggested"
    :undecided(_) => "undecided"
  }
}

// On the handout, short phrases go two to a row to save paper, and the others get a row each.
fn is_long(passage: Passage) -> Bool {
  widths = passage.words.map(
    word => max(word.token.written.char_count(), word.token.own_english.char_count()) + 3
  )
  widths.sum() > 30 or passage.phrase.english.char_count() > 40
}
