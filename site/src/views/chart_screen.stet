// The syllable chart, where the sounds that each character stands for can be changed.
import widgets/dialog
import ../rules/chart { Character, Chart }
import ../rules/mappings
import ../store
import ./chart_grid { ChartGrid }

pub view ChartScreen() {
  var editing: Character? = none

  live change_count = store.syllable_chart.change_count()

  <header>
    <hgroup>
      <h1>"Syllable chart"</h1>
      <p>
        "Words are divided into these sounds, for every writer. Select a character to change its sounds."
      </p>
    </hgroup>
    if @change_count > 0 {
      <button class="screen-only" on.click={reset()}>
        "Undo {@change_count.with_noun("change", "changes")}"
      </button>
    }
  </header>
  <div class="paper chart">
    <ChartGrid label="Characters">
      view tile(character) {
        sounds = store.syllable_chart.sounds_of(character)
        <button
          class.changed={store.syllable_chart.is_changed(character)}
          aria-label="Edit {character.glyph} {character.usual_sounds[0]}"
          on.click={@editing = character}
        >
          <span lang="chr">{character.glyph}</span>
          <small>
            if sounds.is_empty() { "not used" } else { {sounds.join(", ")} }
          </small>
        </button>
      }
    </ChartGrid>
  </div>
  <p class="muted screen-only">
    "If you see empty boxes here, this device has no Cherokee font. Noto Sans Cherokee is a free one."
  </p>
  if @editing is some(character) {
    <SoundsDialog key={character.glyph} character={character} on.close={@editing = none}/>
  }
}

action reset() {
  skip if running

  is_sure = await dialog.confirm(
    "Go back to the usual chart?",
    detail: "The elder's spellings will stay as they are.",
    accept: "Use the usual chart",
  )
  if is_sure { store.change_chart(it => it = Chart()) }
}

view SoundsDialog(character: Character, on.close) {
  var typed = store.syllable_chart.sounds_of(character).join(", ")
  var problem = ""

  fn save() {
    read = mappings.read_sounds(@typed) catch mistake {
      @problem = mistake.message
      return
    }

    // A character can't be silent, or it would fit anywhere in any word.
    sounds = read.filter(sound => not sound.is_empty())
    edited = copy character
    store.change_chart(it => it.set_sounds(edited, sounds))
    on.close()
  }

  <dialog.Dialog aria-label="Sounds of {character.glyph}" on.close={on.close()}>
    <h2 class="specimen" lang="chr">{character.glyph}</h2>
    <form on.submit={save()}>
      <label>
        "Sounds"
        <input
          autofocus
          autocapitalize="off"
          autocomplete="off"
          aria-label="Sounds"
          value={edit @typed}
          on.input={@problem = ""}
        />
        <small>
          "The usual chart has {character.usual_sounds.join(", ")}. If two characters share a sound, the elder is asked which is right. One with no sounds is never suggested."
        </small>
      </label>
      if not @problem.is_empty() { <p class="alert danger" role="alert">{@problem}</p> }
      <footer>
        <button type="button" on.click={on.close()}>"Cancel"</button>
        <button class="primary">"Save"</button>
      </footer>
    </form>
  </dialog.Dialog>
}
