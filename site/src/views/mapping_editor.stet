import icons { Icon }
import ../rules/mappings { Habit }
import ../rules/writers { Writer }
import ../store

pub view MappingEditor(writer: Writer) {
  <h2>"{writer.name}'s mappings"</h2>
  if writer.mappings.is_empty() {
    <p class="muted">
      "There are none yet, so {writer.name}'s letters are read just as the chart has them."
    </p>
  }
  <ul class="mappings" tabindex="-1">
    for mapping in writer.mappings {
      <li>
        <span>"{mapping.written} → {mappings.describe_sounds(mapping.sounds)}"</span>
        <button
          class="ghost icon small"
          aria-label="Remove the mapping for {mapping.written}"
          on.click={store.change_writer(writer.id, it => it.remove_mapping(mapping.written))}
        >
          <Icon name={icons.x}/>
        </button>
      </li>
    }
  </ul>
  <MappingForm writer_id={writer.id}/>
  <fieldset>
    <legend>"Common habits"</legend>
    for habit in Habit.all {
      <label>
        <input
          type="checkbox"
          aria-label={habit.title}
          checked={writer.has_habit(habit)}
          on.change={store.change_writer(writer.id, it => it.set_habit(habit, checked))}
        />
        <span>
          {habit.title} " " <small>{habit.mappings().map(it => it.written).join(", ")}</small>
        </span>
      </label>
    }
  </fieldset>
}

view MappingForm(writer_id: Int) {
  var written = ""
  var sounds = ""
  var problem = ""

  fn add() {
    mapping = mappings.read_mapping(@written, @sounds) catch mistake {
      @problem = mistake.message
      return
    }

    store.change_writer(writer_id, it => it.set_mapping(mapping))
    (@written, @sounds, @problem) = ("", "", "")
    Window.focus("written")
  }

  <form on.submit={add()}>
    <div class="fields">
      <label>
        "They write"
        <input
          id="written"
          autocapitalize="off"
          autocomplete="off"
          placeholder="x"
          value={edit @written}
        />
      </label>
      <label>
        "It stands for"
        <input autocapitalize="off" autocomplete="off" placeholder="s or ts" value={edit @sounds}/>
      </label>
      <button class="primary">"Add"</button>
    </div>
    if not @problem.is_empty() { <p class="alert danger" role="alert">{@problem}</p> }
    <small class="muted">
      "If it can stand for two sounds, give both, and the elder will choose. For a silent letter, type “nothing”."
    </small>
  </form>
}
