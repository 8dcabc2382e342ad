// The open lesson, and the ways to start, switch and delete lessons.
import icons { Icon }
import widgets/dialog
import widgets/menus
import ../rules/notebook { Lesson }
import ../store
import ./new_lesson { NewLessonButton }
import ./notes_stage { NotesStage }

pub view LessonScreen() {
  if store.lesson is some(lesson) {
    <header class="screen-only">
      <hgroup>
        <h1>{lesson.name()}</h1>
        <p>
          "From an apprentice's notes to a syllabary handout, with the elder's spellings first."
        </p>
      </hgroup>
      <div class="row">
        <LessonMenu open={lesson}/>
        <NewLessonButton/>
      </div>
    </header>
    <NotesStage key={lesson.id} lesson={lesson}/>
  } else {
    <div class="empty">
      <h1>"No lessons yet"</h1>
      <p>"Start one and paste in an apprentice's notes."</p>
      <NewLessonButton/>
    </div>
  }
}

view LessonMenu(open: Lesson) {
  <menus.Menu aria-label="Switch lesson">
    view label() { "Switch lesson" <Icon name={icons.chevron_down}/> }
    for lesson in store.lessons {
      <menus.RadioItem checked={lesson.id == open.id} on.click={store.open_lesson(lesson.id)}>
        "{lesson.name()} · {store.writer_of(lesson).name}"
      </menus.RadioItem>
    }
  </menus.Menu>
  <button
    class="icon"
    aria-label="Delete this lesson"
    title="Delete this lesson"
    on.click={delete(open)}
  >
    <Icon name={icons.trash_2}/>
  </button>
}

action delete(lesson: Lesson) {
  skip if running

  is_sure = await dialog.confirm(
    "Delete “{lesson.name()}”?",
    detail: "Its notes will be gone. The elder's answers will stay in the word list.",
    accept: "Delete",
    is_destructive: true,
  )
  if is_sure { store.remove_lesson(lesson.id) }
}
