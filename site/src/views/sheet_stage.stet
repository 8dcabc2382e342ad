// The large-print sheet of questions for the elder. She can answer on the screen or on paper.
import icons { Icon }
import json { Json }
import storage
import ../rules/chart
import ../rules/notebook { Lesson }
import ../rules/one_answer { Answer }
import ../rules/questions { Question }
import ../rules/syllabary { Spelling }
import ../rules/word_keys { WordKey }
import ../store
import ./answer_dialog

table PrintSize | label: Str | points: Int {
  large         | "Large"    | 18
  larger        | "Larger"   | 24
  largest       | "Largest"  | 32
}

PrintSize is Json

live print_size = storage.slot("print-size", PrintSize.large)

pub view SheetStage(lesson: Lesson) {
  var checks_suggestions = false
  var covers_every_lesson = false
  var just_answered = Set<WordKey>()

  live covered: List<Lesson> = if @covers_every_lesson { store.lessons } else { [lesson] }
  live passages = @covered.flat_map(it => store.convert(it).passages())
  live asked =
    questions.gather(@passages, store.spelled_two_ways, @checks_suggestions, @just_answered)
  live open_count = @asked.count(question => question.answer() is none)

  fn keep_in_place(question: Question) {
    // The dialog can file her answer under either of these.
    @just_answered.add(question.word.word_key)
    @just_answered.add(question.word.word_key.for_any_meaning())
  }

  <div class="toolbar screen-only">
    <SizePicker/>
    <label>
      <input type="checkbox" checked={edit @checks_suggestions}/>"Check suggestions too"
    </label>
    <label>
      <input type="checkbox" checked={edit @covers_every_lesson}/>"Include every lesson"
    </label>
    <button class="primary end" disabled={@open_count == 0} on.click={Window.print()}>
      <Icon name={icons.printer}/>"Print the sheet"
    </button>
  </div>
  <div class="paper sheet" style.font-size="{@print_size.value.points}pt">
    <hgroup>
      <h2>
        if @open_count == 0 {
          "Nothing left to ask"
        } else {
          "{@open_count.with_noun("word", "words")} to ask about"
        }
      </h2>
      <p>
        if @covers_every_lesson { "From every lesson" } else { {lesson.name()} }
      </p>
    </hgroup>
    for question in @asked key question.word_key.id() {
      <QuestionCard question={question} on.begin={keep_in_place(question)}/>
    }
    if @asked.is_empty() {
      <p class="muted">"Words come here when they have several possible spellings, or none."</p>
    }
  </div>
}

view SizePicker() {
  <div class="segmented" role="group" aria-label="Print size">
    for size in PrintSize.all {
      <button aria-pressed={@print_size.value == size} on.click={@print_size.set(size)}>
        {size.label}
      </button>
    }
  </div>
}

view QuestionCard(question: Question, on.begin) {
  live token = question.word.token

  fn open_dialog() {
    on.begin()
    answer_dialog.open(@token, question.word_key)
  }

  fn choose(choice: Str) {
    on.begin()
    spelling = Spelling.of(choice) else panic("the chart gives only the syllabary")
    answer_dialog.record(question.word_key, @token, spelling)
  }

  <article tabindex="-1" class="question" class.screen-only={question.answer() is not none}>
    <div>
      <h3 lang="chr-Latn">{@token.parts().word}</h3>
      if not @token.own_english.is_empty() { <p class="meaning">"“{@token.own_english}”"</p> }
      if question.passage.words.size > 1 { <Context question={question}/> }
    </div>
    if question.answer() is some(answer) {
      <Answered answer={answer} on.change={open_dialog()}/>
    } else {
      <Ballot
        word={@token.parts().word}
        choices={question.choices()}
        on.choose={choose(value)}
        on.other={open_dialog()}
      />
    }
  </article>
}

view Context(question: Question) {
  phrase = question.passage.phrase

  <p class="context">
    <span lang="chr-Latn">{phrase.written()}</span>
    if phrase.gloss != :word_by_word { <i>{phrase.english}</i> }
  </p>
}

view Ballot(word: Str, choices: [Text], on.choose: Text, on.other) {
  live prompt = match choices.size {
    0 => "How is this written?"
    1 => "Is this right?"
    else => "Which is right?"
  }

  <div class="ballot">
    <p class="prompt">{@prompt}</p>
    for choice in choices {
      <button
        class="plain choice"
        aria-label="Approve {choice} for {word}"
        on.click={on.choose(choice)}
      >
        <span class="box"></span>
        <Spelled spelling={choice}/>
      </button>
    }
    <button
      class="other screen-only"
      aria-label="Write a spelling for {word}"
      on.click={on.other()}
    >
      <Icon name={icons.pencil}/>
      if choices.is_empty() { "Write it" } else { "Write it another way" }
    </button>
    <p class="blank">
      if not choices.is_empty() { "Or write it here:" }
    </p>
  </div>
}

view Answered(answer: Answer, on.change) {
  <div class="ballot">
    <p class="prompt">"Approved"</p>
    <div class="choice chosen">
      <span class="box"><Icon name={icons.check}/></span>
      <Spelled spelling={answer.spelling}/>
    </div>
    <button class="other" aria-label="Change {answer.spelling}" on.click={on.change()}>
      "Change"
    </button>
  </div>
}

view Spelled(spelling: Str) {
  <span class="spelled">
    <span lang="chr">{spelling}</span><small>{chart.names_of(spelling)}</small>
  </span>
}
