import icons { Icon }
import widgets/dialog
import ../rules/mappings { Habit, Mapping }
import ../rules/writers { Writer }
import ../store

pub view MappingEditor(writer: Writer) {
  <h2>"{writer.name}'s mappings"</h2>
  if writer.mappings.is_empty() {
    <p class="muted">
      "There are none yet, so {writer.name}'s letters are read just as the chart has them."
    </p>
  }
  <ul class="mappings" tabindex="-1">
    for mapping in writer.mappings {
      <li>
        <span>{mapping.describe()}</span>
        <button
          class="ghost icon small"
          aria-label="Remove the mapping for {mapping.written}"
          on.click={store.change_writer(writer.id, it => it.remove_mapping(mapping.written))}
        >
          <Icon name={icons.x}/>
        </button>
      </li>
    }
  </ul>
  <MappingForm writer_id={writer.id}/>
  <fieldset>
    <legend>"Common habits"</legend>
    for habit in Habit.all {
      <label>
        <input
          type="checkbox"
          aria-label={habit.title}
          checked={writer.has_habit(habit)}
          on.change={
            if checked {
              add_habit(writer, habit)
            } else {
              store.change_writer(writer.id, it => it.remove_habit(habit))
            }
          }
        />
        <span>
          {habit.title} " " <small>{habit.mappings().map(it => it.written).join(", ")}</small>
        </span>
      </label>
    }
  </fieldset>
}

action add_habit(writer: Writer, habit: Habit) {
  skip if running

  // Another tab may change the mappings while the question is open, and then it's asked again.
  var agreed_to = List<Mapping>()
  loop {
    store.change_writer(writer.id, it => it.add_habit(habit, agreed_to))
    replaced = (store.book.writers.get(writer.id) else return).replaced_by(habit)
    if replaced.all(it => agreed_to.has(it)) { return }
    is_sure = await dialog.confirm(
      "Replace {replaced.size} of {writer.name}'s mappings?",
      detail: describe_changes(replaced, habit),
      accept: "Replace",
      is_destructive: true,
    )
    if not is_sure { return }
    agreed_to = replaced
  }
}

fn describe_changes(replaced: [Mapping], habit: Habit) -> Text {
  changes = replaced.flat_map(own => {
    replacements = habit.mappings().filter(it => it.written == own.written)
    replacements.map(it => "{own.describe()} would become {it.describe()}.")
  })

  changes.join(" ")
}

view MappingForm(writer_id: Int) {
  var written = ""
  var sounds = ""
  var problem = ""

  fn add() {
    mapping = mappings.read_mapping(@written, @sounds) catch mistake {
      @problem = mistake.message
      return
    }

    store.change_writer(writer_id, it => it.set_mapping(mapping))
    (@written, @sounds, @problem) = ("", "", "")
    Window.focus("written")
  }

  <form on.submit={add()}>
    <div class="fields">
      <label>
        "They write"
        <input
          id="written"
          autocapitalize="off"
          autocomplete="off"
          placeholder="x"
          value={edit @written}
        />
      </label>
      <label>
        "It stands for"
        <input autocapitalize="off" autocomplete="off" placeholder="s or ts" value={edit @sounds}/>
      </label>
      <button class="primary">"Add"</button>
    </div>
    if not @problem.is_empty() { <p class="alert danger" role="alert">{@problem}</p> }
    <small class="muted">
      "If it can stand for two sounds, give both, and the elder will choose. For a silent letter, type “nothing”."
    </small>
  </form>
}
