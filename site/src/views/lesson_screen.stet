// The open lesson.
import ../store
import ./notes_stage { NotesStage }

pub view LessonScreen() {
  if store.lesson is some(lesson) {
    <h1>{lesson.name()}</h1>
    <NotesStage key={lesson.id} lesson={lesson}/>
  }
}
