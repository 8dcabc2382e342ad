// Saves the whole notebook to a file, and opens or joins one from another computer.
import browser
import icons { Icon }
import json
import uploads
import widgets/dialog
import widgets/toasts
import ../rules/notebook { Notebook }
import ../store
import ./join_preview { JoinPreview }

// A backup that has been read, and is waiting for a yes or a no.
var offered: Notebook? = none

pub view BackupScreen() {
  var to_join: Notebook? = none

  action join_first(files: List<File>) {
    skip if running

    @to_join = await read_backup(files.first() else return)
  }

  if @to_join is some(backup) {
    <JoinPreview backup={backup} on.close={@to_join = none}/>
    return
  }
  <header>
    <hgroup>
      <h1>"Backup"</h1>
      <p>
        "Nothing here is sent anywhere. It's all kept in this browser, and clearing its data would erase it."
      </p>
    </hgroup>
  </header>
  <div class="columns">
    <div class="paper stack">
      <h2>"Keep a copy"</h2>
      <p>"One file holds {contents(store.book)}, along with the mappings and the chart."</p>
      <div class="row">
        <button class="primary" on.click={download()}>
          <Icon name={icons.download}/>"Download a backup"
        </button>
      </div>
    </div>
    <uploads.DropZone id="open" class="paper stack" on.files={open_first(value)}>
      <h2>"Open a copy"</h2>
      <p>
        "Choose a backup, or drop it here. You'll be asked before it takes the place of what's here."
      </p>
      <div class="row">
        <uploads.FileButton accept=".json" multiple={false} on.files={open_first(value)}>
          <Icon name={icons.folder_open}/>"Open a backup"
        </uploads.FileButton>
      </div>
    </uploads.DropZone>
    <uploads.DropZone id="join" class="paper stack" on.files={join_first(value)}>
      <h2>"Join another notebook"</h2>
      <p>
        "Choose another apprentice's backup, or drop it here. You'll see what it would add before anything changes."
      </p>
      <div class="row">
        <uploads.FileButton accept=".json" multiple={false} on.files={join_first(value)}>
          <Icon name={icons.merge}/>"Join a backup"
        </uploads.FileButton>
      </div>
    </uploads.DropZone>
  </div>
}

fn contents(book: Notebook) -> Text {
  lessons = book.lessons.size.with_noun("lesson", "lessons")
  "{lessons} and {book.answers.by_word.size.with_noun("approved word", "approved words")}"
}

fn download() {
  Files.download(File([json.encode(store.book)], "cherokee-lessons-{store.today()}.json"))
}

action open_first(files: List<File>) {
  skip if running

  @offered = await read_backup(files.first() else return)
}

fn read_backup(file: File) -> Notebook? {
  text = await Files.read_text(file)
  backup = notebook.read_saved(text else "")
  if backup is none {
    toasts.show("That file isn't a backup from this page. Nothing was changed.", kind: :error)
  }

  backup
}

// The file button replaces its field after each choice, and that would dismiss a question that was
// asked from its handler. So a task asks instead.
task ask_to_replace {
  run while @offered is not none

  backup = copy (@offered else return)
  while await replace_if_sure(backup) == :out_of_date {
    toasts.show("Her answers changed in another tab just now, so nothing was replaced.")
  }

  @offered = none
}

type Outcome = replaced | declined | out_of_date

fn replace_if_sure(backup: Notebook) -> Outcome {
  lost = store.book.answers_not_in(backup)
  is_sure = await dialog.confirm(
    "Replace everything with this backup?",
    detail: "It has {contents(backup)}. {warning(lost.size)}",
    accept: "Replace",
    is_destructive: true,
  )
  if not is_sure { return :declined }
  if not store.replace_all(backup, lost) { return :out_of_date }
  toasts.show("The backup is open.", kind: :success)
  :replaced
}

fn warning(lost_count: Int) -> Text {
  claim if lost_count != 0 {
    result.starts_with("{lost_count} of the elder's answers here will be lost")
  }

  if lost_count == 0 { return "None of the elder's answers will be lost." }
  "{lost_count} of the elder's answers here will be lost. Download a backup first to keep them."
}
