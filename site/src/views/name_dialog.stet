import widgets/dialog
import ../rules/writers { Writer }

// Asks for a writer's name, which can't be the same as any of the `others`.
pub view NameDialog(title: Str, others: [Writer], initial: Str = "", on.save: Text, on.close) {
  var typed: Text = initial
  var problem = ""

  fn save() {
    name = writers.read_name(@typed, others) catch mistake {
      @problem = mistake.message
      return
    }

    on.save(name)
    on.close()
  }

  <dialog.Dialog aria-label={title} on.close={on.close()}>
    <h2>{title}</h2>
    <form on.submit={save()}>
      <label>"Name" <input autofocus value={edit @typed} on.input={@problem = ""}/></label>
      if not @problem.is_empty() { <p class="alert danger" role="alert">{@problem}</p> }
      <footer>
        <button type="button" on.click={on.close()}>"Cancel"</button>
        <button class="primary">"Save"</button>
      </footer>
    </form>
  </dialog.Dialog>
}
