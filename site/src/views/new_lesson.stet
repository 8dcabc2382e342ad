import icons { Icon }
import widgets/dialog
import ../rules/writers
import ../store

pub view NewLessonButton() {
  var is_open = false

  <button on.click={@is_open = true}><Icon name={icons.plus}/>"New lesson"</button>
  if @is_open {
    <dialog.Dialog aria-label="Start a lesson" on.close={@is_open = false}>
      <h2>"Start a lesson"</h2>
      <NewLessonForm on.close={@is_open = false}/>
    </dialog.Dialog>
  }
}

// The writer is never filled in, since notes read by someone else's habits would be misspelled.
view NewLessonForm(on.close) {
  var title = ""
  var writer_id: Int? = none
  var name = ""
  var problem = ""

  fn start() {
    id = @writer_id
      else (store.add_writer(writers.read_name(@name, store.all_writers)) catch mistake {
        @problem = mistake.message
        return
      })

    on.close()
    store.add_lesson(@title.trim(), id)
    Window.focus("notes")
  }

  <form on.submit={start()}>
    <label>"Lesson title" <input autofocus value={edit @title}/></label>
    <label>
      "Whose notes are they?"
      <select value={edit @writer_id}>
        <option value="">"A new writer"</option>
        for writer in store.all_writers { <option value={writer.id}>{writer.name}</option> }
      </select>
    </label>
    if @writer_id is none {
      <label>"Writer's name" <input value={edit @name} on.input={@problem = ""}/></label>
      if not @problem.is_empty() { <p class="alert danger" role="alert">{@problem}</p> }
    }
    <footer>
      <button type="button" on.click={on.close()}>"Cancel"</button>
      <button class="primary">"Start"</button>
    </footer>
  </form>
}
