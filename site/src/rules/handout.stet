// Turns a lesson's notes into three aligned lines: syllabary, pronunciation and English.
import ./notes { Phrase }
import ./one_answer { Answer }
import ./speller { Speller }
import ./tokens { Token }
import ./verdicts { Verdict }
import ./word_keys { WordKey }
import ./writers { Writer }

// A word and its spelling stay together, so they can't get out of line. A number or a bullet has no
// verdict. `rivals` has her other spellings for it, which she gave where it was typed another way.
pub data Word { token: Token, word_key: WordKey, verdict: Verdict?, rivals: List<Answer> }

pub data Passage { phrase: Phrase, words: List<Word> }
pub type Row = heading(Text) | passage(Passage)
pub data Handout { rows: List<Row> }

// Whether the word is filed under its own key and has its own verdict, or none if it's a label.
spec fn is_judged(word: Word, writer: Writer, spelling: Speller) -> Bool {
  word.word_key == spelling.lookup.key_for(writer.id, word.token)
    and if tokens.is_word(word.token.written) {
      word.verdict == spelling.verdict(writer, word.token)
    } else {
      word.verdict is none
    }
}

pub fn convert(text: Str, writer: Writer, spelling: Speller) -> Handout {
  // Each line has a row, in order, and each word is in its place with its own English and verdict.
  spec lines = notes.read_lines(text)
  claim result.rows.size == lines.size
  claim every at, line in lines {
    match line {
      :heading(title) => result.rows[at] == :heading(title)
      :phrase(phrase) => result.rows[at] is :passage(passage)
        and passage.phrase == phrase
        and passage.words.map(word => word.token) == phrase.tokens
    }
  }

  claim every row in result.rows {
    if row is :passage(passage) {
      every word in passage.words { is_judged(word, writer, spelling) }
    }
  }

  Handout {
    rows: notes.read_lines(text).map(line => match line {
      :heading(title) => Row.heading(title)
      :phrase(phrase) => Row.passage(convert_phrase(phrase, writer, spelling))
    }),
  }
}

pub fn convert_phrase(phrase: Phrase, writer: Writer, spelling: Speller) -> Passage {
  claim result.words.map(word => word.token) == phrase.tokens
  claim every word in result.words {
    word.word_key == spelling.lookup.key_for(writer.id, word.token)
  }

  claim every word in result.words {
    if tokens.is_word(word.token.written) { word.verdict == spelling.verdict(writer, word.token) }
  }

  Passage { phrase, words: phrase.tokens.map(token => convert_token(token, writer, spelling)) }
}

pub fn convert_token(token: Token, writer: Writer, spelling: Speller) -> Word {
  Word {
    token,
    word_key: spelling.lookup.key_for(writer.id, token),
    verdict: if tokens.is_word(token.written) { spelling.verdict(writer, token) } else { none },
    rivals: spelling.lookup.passed_over(writer.id, token),
  }
}

// This stands in for an undecided word on the screen, on paper and in copied text.
pub const undecided_mark = "[?]"

// The word's place in the syllabary line, with the punctuation that it had.
pub fn Word.syllabary(self) -> Text {
  spec parts = @token.parts()
  claim if @verdict is some(:approved(answer)) {
    result == "{parts.opening}{answer.spelling}{parts.closing}"
  }

  claim if @verdict is none { result == @token.written }
  claim if @verdict is some(:suggested(only)) { result == "{parts.opening}{only}{parts.closing}" }
  claim if @verdict is some(:undecided(_)) { result == "{parts.opening}[?]{parts.closing}" }

  spelling: Str = match @verdict else return @token.written {
    :approved(answer) => answer.spelling
    :suggested(suggestion) => suggestion
    :undecided(_) => undecided_mark
  }

  around = @token.parts()
  "{around.opening}{spelling}{around.closing}"
}

pub fn Word.is_undecided(self) -> Bool {
  // The sheet's claim goes by this, so a word that reads [?] must count.
  claim if @verdict is some(verdict) { result == (verdict is not :approved(_) | :suggested(_)) }

  @verdict is some(:undecided(_))
}

pub fn Handout.passages(self) -> List<Passage> {
  // The elder's sheet is made from these, so none may be left out.
  claim every passage: Passage { result.has(passage) == @rows.has(:passage(passage)) }

  @rows.filter_map(row => if row is :passage(passage) { passage } else { none })
}

pub data Tally { approved: Int, suggested: Int, undecided: Int }

// A word is counted each time that it's used.
pub fn Handout.tally(self) -> Tally {
  // The warning that words are still marked goes by this count.
  claim (result.undecided == 0)
    == every passage in @passages() { not passage.words.any(word => word.is_undecided()) }

  verdicts = @passages().flat_map(passage => passage.words.filter_map(word => word.verdict))
  Tally {
    approved: verdicts.count(it => it is :approved(_)),
    suggested: verdicts.count(it => it is :suggested(_)),
    undecided: verdicts.count(it => it is :undecided(_)),
  }
}

// Tabs part the words, so that they line up when they're pasted into a table or a spreadsheet.
pub fn Handout.plain_text(self) -> Text {
  // Each row is copied once and in order, with a blank line between.
  claim if @rows.is_empty() {
    result.is_empty()
  } else {
    result.parts('\n') + [""] == @rows.flat_map(row => row.plain_text().parts('\n') + [""])
  }

  blocks = @rows.map(row => row.plain_text())
  proof blocks_keep_their_lines(blocks)
  proof flat_map_same(
    blocks,
    block => block.parts('\n') + [""],
    @rows,
    row => row.plain_text().parts('\n') + [""],
  )
  blocks.join("\n\n")
}

proof fn blocks_keep_their_lines(blocks: [Text]) {
  claim if not blocks.is_empty() {
    blocks.join("\n\n").parts('\n') + [""] == blocks.flat_map(block => block.parts('\n') + [""])
  }

  if blocks.size > 1 {
    (earlier, last) = (blocks[..blocks.size - 1], blocks[blocks.size - 1])
    blocks_keep_their_lines(earlier)
    parts_join(earlier.join("\n\n"), '\n', "\n" + last)
  }
}

fn Row.plain_text(self) -> Text {
  claim if self is :heading(title) { result == cell_for(title) }
  claim if self is :passage(passage) { pastes_as(result, passage) }

  match self {
    :heading(title) => table_cell(title)
    :passage(passage) => passage.plain_text()
  }
}

// Whether the text, cut at its line breaks and tabs, has three lines and a column for each word.
spec fn pastes_as(text: [u8], passage: Passage) -> Bool {
  lines = text.parts('\n')
  if lines.size != 3 { return false }
  (top, middle, bottom) = (lines[0].parts('\t'), lines[1].parts('\t'), lines[2].parts('\t'))
  is_paired = passage.phrase.gloss == :word_by_word
  width = max(passage.words.size, 1)
  top.size == width
    and middle.size == width
    and (if is_paired {
      bottom.size == width
    } else {
      bottom == [cell_for(passage.phrase.english)]
    })
    and every column, word in passage.words {
      top[column] == cell_for(word.syllabary())
        and middle[column] == cell_for(word.token.written)
        and if is_paired { bottom[column] == cell_for(word.token.own_english) }
    }
}

fn Passage.plain_text(self) -> Text {
  claim pastes_as(result, self)

  syllabary = table_line(@words.map(word => word.syllabary()))
  pronunciation = table_line(@words.map(word => word.token.written))
  english = if @phrase.gloss == :word_by_word {
    table_line(@words.map(word => word.token.own_english))
  } else {
    table_line([@phrase.english])
  }

  "{syllabary}\n{pronunciation}\n{english}"
}

// The text with a space for each tab or line break, in quotes if it begins with one, and otherwise
// as it was.
spec fn cell_for(text: [u8]) -> List<u8> {
  spaced = text.replace("\t", " ").replace("\n", " ")
  if spaced.starts_with(`"`) { ['"'] + spaced.replace(`"`, `""`) + ['"'] } else { spaced }
}

fn table_line(cells: [Text]) -> Text {
  claim not result.has('\n')
  claim result.parts('\t').size == max(cells.size, 1)
  claim every column, cell in cells { result.parts('\t')[column] == cell_for(cell) }

  cells.map(table_cell).join("\t")
}

// A tab in the English would push the rest into the wrong columns. A spreadsheet takes a quote at a
// cell's start to run on to the next one, over any tabs, unless the cell is itself put in quotes.
fn table_cell(text: Str) -> Text {
  claim result == cell_for(text)
  claim not result.has('\t') and not result.has('\n')

  spaced = text.replace("\t", " ").replace("\n", " ")
  if spaced.starts_with(`"`) { `"` + spaced.replace(`"`, `""`) + `"` } else { spaced }
}
