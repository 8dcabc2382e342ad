// Shows what joining a backup would do, and joins it once each disagreement has a choice.
import widgets/toasts
import ../rules/notebook { Notebook }
import ../rules/preview { Choices, Preview }
import ../store
import ./join_disagreements { Disagreements, NotJoined }
import ./join_lists { ChangedAnswers, NewAnswers, NewLessons, NewWriters }

pub view JoinPreview(backup: Notebook, on.close) {
  // This doesn't follow the notebook, so that nothing can change unseen just before a click.
  var shown = Preview(store.book, backup)
  var choices = Choices {}
  var is_afresh = false

  live open_count = @shown.open_count(@choices)

  fn join() {
    if store.join(backup, @shown, @choices) {
      if not store.is_unsaved { toasts.show("The backup is joined.", kind: :success) }
      on.close()
    } else {
      @shown = Preview(store.book, backup)
      @is_afresh = true
      Window.focus("join-title")
    }
  }

  <header>
    <hgroup>
      <h1 id="join-title" tabindex="-1" autofocus>"Join a backup"</h1>
      <p>"Nothing changes until you join. Your lessons stay just as they are."</p>
    </hgroup>
  </header>
  if @is_afresh {
    <p class="alert warning" role="alert">
      "This notebook changed in another tab, so nothing was joined. Here is the preview afresh."
    </p>
  }
  if @shown.is_empty() {
    <div class="paper empty">
      <h2>"There's nothing to join"</h2>
      <p>"This notebook already has all that the backup would bring."</p>
      <button on.click={on.close()}>"Close"</button>
    </div>
    return
  }
  <div class="row decision">
    if @open_count > 0 {
      <button class="link" on.click={join_disagreements.focus_first_open(@shown, @choices)}>
        "{@open_count.with_noun("choice", "choices")} to make"
      </button>
    }
    <button class="end" on.click={on.close()}>"Cancel"</button>
    <button class="primary" disabled={@open_count > 0} on.click={join()}>"Join"</button>
  </div>
  <Disagreements shown={@shown} choices={edit @choices}/>
  <NotJoined shares={@shown.shares}/>
  <NewWriters writers={@shown.new_writers(@choices)}/>
  <NewLessons shares={@shown.shares} choices={edit @choices}/>
  <NewAnswers shares={@shown.shares} choices={edit @choices.answers}/>
  <ChangedAnswers shares={@shown.shares}/>
}
