// The finished handout, to print or to copy.
import icons { Icon }
import widgets/toasts
import ../rules/handout { Handout, Tally }
import ../rules/notebook { Lesson }
import ../store
import ./interlinear { Interlinear }

// For practice, a line can be left for the students to fill in.
table Edition | label: Str              | class: Literal {
  complete    | "All three lines"       | "complete"
  writing     | "Fill in the syllabary" | "blank-syllabary"
  translating | "Fill in the English"   | "blank-english"
}

pub view HandoutStage(lesson: Lesson, on.ask) {
  var edition = Edition.complete

  live converted = store.convert(lesson)
  live tally = @converted.tally()
  live is_empty = @converted.rows.is_empty()

  <div class="toolbar screen-only">
    <select aria-label="Edition" value={edit @edition}>
      for choice in Edition.all { <option value={choice.name}>{choice.label}</option> }
    </select>
    <div class="row end">
      <button disabled={@is_empty} on.click={copy_text(@converted)}>
        <Icon name={icons.clipboard}/>"Copy all three lines"
      </button>
      <button class="primary" disabled={@is_empty} on.click={Window.print()}>
        <Icon name={icons.printer}/>"Print the handout"
      </button>
    </div>
  </div>
  if @tally.undecided > 0 {
    <p class="alert warning screen-only">
      <span>
        "{@tally.undecided.with_noun("word is", "words are")} still marked, and will print as {handout.undecided_mark}. "
        <button class="link" on.click={on.ask()}>"Ask the elder"</button>
      </span>
    </p>
  }
  <article class="paper handout {@edition.class}">
    <header>
      <h2>{lesson.name()}</h2>
      <p class="muted">"From {store.writer_of(lesson).name}'s notes"</p>
    </header>
    if @is_empty { <p class="muted">"This lesson has no notes yet."</p> }
    <Interlinear handout={@converted}/>
    if @edition != :writing { <Key tally={@tally}/> }
  </article>
}

// Readers are told which spellings are hers, and which are only the chart's.
view Key(tally: Tally) {
  <footer class="key">
    if tally.approved > 0 {
      <p><u>"Underlined"</u> " spellings were approved by the elder."</p>
    }
    if tally.suggested > 0 {
      <p>"Spellings with no underline are suggestions from the syllable chart."</p>
    }
    if tally.undecided > 0 {
      <p>"{handout.undecided_mark} marks a word that she hasn't decided yet."</p>
    }
  </footer>
}

action copy_text(converted: Handout) {
  skip if running

  if await Clipboard.write(converted.plain_text()) {
    toasts.show("Copied. Paste it into a table or a spreadsheet, and the words will line up.")
  } else {
    toasts.show("This browser wouldn't copy it.", kind: :error)
  }
}
