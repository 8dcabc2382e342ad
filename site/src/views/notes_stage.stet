// Where notes are pasted, beside what the rules make of them.
import ../rules/handout { Tally, Word }
import ../rules/homographs { Homographs }
import ../rules/notebook { Lesson }
import ../store
import ./answer_dialog
import ./interlinear { Interlinear }

const example = """
  # A heading
  osiyo = hello
  ama aquaduli = water | I want
  """

pub view NotesStage(lesson: Lesson) {
  live converted = store.convert(lesson)
  live homographs = Homographs(@converted.passages(), store.spelled_two_ways)

  fn ask_about(word: Word) {
    answer_dialog.open(word.token, @homographs.key_to_record(word))
  }

  <div class="workbench">
    <div class="stack">
      <LessonDetails lesson={lesson}/>
      <label>
        "Notes"
        <textarea
          id="notes"
          class="notes"
          spellcheck="false"
          autocapitalize="off"
          placeholder={example}
          value={lesson.notes}
          on.input={store.change_lesson(lesson.id, it => it.notes = copy value)}
        ></textarea>
      </label>
      <ul class="tips">
        <li>"Put one phrase on each line, then " <code>"="</code> " and its English."</li>
        <li>
          "Use "
          <code>"|"</code>
          " to give each word its own English, and "
          <code>"#"</code>
          " for a heading."
        </li>
        <li>"Keep your tone and length marks. They stay with their words."</li>
        <li>
          "If letters are misread, change "
          <a href="?view=writers">"{store.writer_of(lesson).name}'s spelling mappings"</a> "."
        </li>
        <li>"Select any word to see how it was divided, or to record the elder's spelling."</li>
      </ul>
    </div>
    <div class="stack">
      <Progress tally={@converted.tally()}/>
      <div class="paper">
        if @converted.rows.is_empty() {
          <p class="muted">"Paste some notes, and the syllabary will appear here as you type."</p>
        }
        <Interlinear handout={@converted} homographs={@homographs} on.pick={ask_about(value)}/>
      </div>
    </div>
  </div>
}

view LessonDetails(lesson: Lesson) {
  <div class="details">
    <label>
      "Title"
      <input
        value={lesson.title}
        on.input={store.change_lesson(lesson.id, it => it.title = copy value)}
      />
    </label>
    <label>
      "Written by"
      <select
        value={lesson.writer_id}
        on.change={store.change_lesson(lesson.id, it => it.writer_id = value)}
      >
        for writer in store.all_writers { <option value={writer.id}>{writer.name}</option> }
      </select>
    </label>
  </div>
}

view Progress(tally: Tally) {
  <div class="progress">
    <ul class="legend" aria-label="Words in this lesson">
      <li class="approved">"{tally.approved} approved"</li>
      <li class="suggested">"{tally.suggested} suggested"</li>
      <li class="undecided">"{tally.undecided} marked for the elder"</li>
    </ul>
    <div class="bar" aria-hidden="true">
      <span class="approved" style.flex-grow={tally.approved}></span>
      <span class="suggested" style.flex-grow={tally.suggested}></span>
      <span class="undecided" style.flex-grow={tally.undecided}></span>
    </div>
  </div>
}
