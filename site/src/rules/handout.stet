// Turns a lesson's notes into three aligned lines: syllabary, pronunciation and English.
import ./answers { Verdict, WordKey }
import ./letters
import ./notes { Phrase, Token }
import ./speller { Speller }
import ./writers { Writer }

// A word and its spelling stay together, so they can't get out of line. A number or a bullet has no
// verdict.
pub data Word { token: Token, word_key: WordKey, verdict: Verdict? }

pub data Passage { phrase: Phrase, words: List<Word> }
pub type Row = heading(Text) | passage(Passage)
pub data Handout { rows: List<Row> }

pub fn convert(text: Str, writer: Writer, spelling: Speller) -> Handout {
  Handout {
    rows: notes.read_lines(text).map(line => match line {
      :heading(title) => Row.heading(title)
      :phrase(phrase) => Row.passage(convert_phrase(phrase, writer, spelling))
    }),
  }
}

pub fn convert_phrase(phrase: Phrase, writer: Writer, spelling: Speller) -> Passage {
  claim result.words.map(word => word.token) == phrase.tokens
  claim every word in result.words { word.word_key == answers.key_for(writer.id, word.token) }
  claim every word in result.words {
    if notes.is_word(word.token.written) { word.verdict == spelling.verdict(writer, word.token) }
  }

  Passage { phrase, words: phrase.tokens.map(token => convert_token(token, writer, spelling)) }
}

pub fn convert_token(token: Token, writer: Writer, spelling: Speller) -> Word {
  Word {
    token,
    word_key: answers.key_for(writer.id, token),
    verdict: if notes.is_word(token.written) { spelling.verdict(writer, token) } else { none },
  }
}

// This stands in for an undecided word on the screen, on paper and in copied text.
pub const undecided_mark = "[?]"

// The word's place in the syllabary line, with the punctuation that it had.
pub fn Word.syllabary(self) -> Text {
  spec parts = @token.parts()
  claim if @verdict is some(:approved(answer)) {
    result == "{parts.opening}{answer.spelling}{parts.closing}"
  }

  claim if @verdict is some(:suggested(only)) { result == "{parts.opening}{only}{parts.closing}" }
  claim if @verdict is some(:undecided(_)) { result == "{parts.opening}[?]{parts.closing}" }

  spelling: Str = match @verdict else return @token.written {
    :approved(answer) => answer.spelling
    :suggested(suggestion) => suggestion
    :undecided(_) => undecided_mark
  }

  around = @token.parts()
  "{around.opening}{spelling}{around.closing}"
}

pub fn Word.is_undecided(self) -> Bool { @verdict is some(:undecided(_)) }

// If her answer was given for other English, this returns that. The answer still stands, but the
// apprentice should look at whether it's the same word.
pub fn Word.other_meaning(self) -> Text? {
  :approved(answer) = try @verdict else return none
  (asked, here) = (answer.token.meaning, @token.meaning)
  if asked.is_empty() or here.is_empty() { return none }
  if letters.comparable(asked) == letters.comparable(here) { none } else { asked }
}

pub fn Handout.passages(self) -> List<Passage> {
  @rows.filter_map(row => if row is :passage(passage) { passage } else { none })
}

pub data Tally { approved: Int, suggested: Int, undecided: Int }

// A word is counted each time that it's used.
pub fn Handout.tally(self) -> Tally {
  verdicts = @passages().flat_map(passage => passage.words.filter_map(word => word.verdict))
  Tally {
    approved: verdicts.count(it => it is :approved(_)),
    suggested: verdicts.count(it => it is :suggested(_)),
    undecided: verdicts.count(it => it is :undecided(_)),
  }
}

// Tabs part the words, so that they line up when they're pasted into a table or a spreadsheet.
pub fn Handout.plain_text(self) -> Text {
  @rows
    .map(row => match row {
      :heading(title) => title
      :passage(passage) => passage.plain_text()
    })
    .join("\n\n")
}

fn Passage.plain_text(self) -> Text {
  syllabary = @words.map(word => word.syllabary()).join("\t")
  pronunciation = @words.map(word => word.token.written).join("\t")
  english = if @phrase.gloss == :word_by_word {
    @words.map(word => word.token.meaning).join("\t")
  } else {
    @phrase.english
  }

  "{syllabary}\n{pronunciation}\n{english}"
}
