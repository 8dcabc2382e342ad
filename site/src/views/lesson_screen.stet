// The open lesson, and the ways to start, switch and delete lessons.
import icons { Icon }
import widgets/dialog
import widgets/menus
import widgets/tabs
import ../rules/notebook { Lesson }
import ../store
import ./handout_stage { HandoutStage }
import ./new_lesson { NewLessonButton }
import ./notes_stage { NotesStage }
import ./sheet_stage { SheetStage }

table Stage | title: Str {
  notes     | "Notes and spellings"
  sheet     | "Elder's sheet"
  handout   | "Handout"
}

pub view LessonScreen() {
  if store.lesson is some(lesson) {
    <header class="screen-only">
      <hgroup>
        <h1>{lesson.name()}</h1>
        <p>
          "From an apprentice's notes to a syllabary handout, with the elder's spellings first."
        </p>
      </hgroup>
      <div class="row">
        <LessonMenu open={lesson}/>
        <NewLessonButton/>
      </div>
    </header>
    <LessonStages key={lesson.id} lesson={lesson}/>
  } else {
    <div class="empty">
      <h1>"No lessons yet"</h1>
      <p>"Start one and paste in an apprentice's notes."</p>
      <NewLessonButton/>
    </div>
  }
}

view LessonStages(lesson: Lesson) {
  var stage = Stage.notes

  <tabs.Tabs
    id="stages"
    class="screen-only"
    aria-label="Stages"
    items={Stage.all}
    selected={@stage}
    on.select={@stage = value}
  >
    view label(it) {
      <span class="step" aria-hidden="true" data-step={Int(it) + 1}></span>{it.title}
    }
  </tabs.Tabs>
  <tabs.Panel id="stages" class="stack">
    match @stage {
      :notes => <NotesStage lesson={lesson}/>
      :sheet => <SheetStage lesson={lesson}/>
      :handout => <HandoutStage lesson={lesson} on.ask={@stage = :sheet}/>
    }
  </tabs.Panel>
}

view LessonMenu(open: Lesson) {
  <menus.Menu aria-label="Switch lesson">
    view label() { "Switch lesson" <Icon name={icons.chevron_down}/> }
    for lesson in store.lessons {
      <menus.RadioItem checked={lesson.id == open.id} on.click={store.open_lesson(lesson.id)}>
        "{lesson.name()} · {store.writer_of(lesson).name}"
      </menus.RadioItem>
    }
  </menus.Menu>
  <button
    class="icon"
    aria-label="Delete this lesson"
    title="Delete this lesson"
    on.click={delete(open)}
  >
    <Icon name={icons.trash_2}/>
  </button>
}

action delete(lesson: Lesson) {
  skip if running

  is_sure = await dialog.confirm(
    "Delete “{lesson.name()}”?",
    detail: "Its notes will be gone. The elder's answers will stay in the word list.",
    accept: "Delete",
    is_destructive: true,
  )
  if is_sure { store.remove_lesson(lesson.id) }
}
