// Each writer's spelling mappings, with a place to try them out.
import icons { Icon }
import widgets/dialog
import widgets/tabs
import ../rules/questions
import ../rules/spaces
import ../rules/speller
import ../rules/texts
import ../rules/tokens { Token }
import ../rules/writers { Writer }
import ../store
import ./mapping_editor { MappingEditor }
import ./name_dialog { NameDialog }
import ./stages { Stages }

pub view WritersScreen() {
  var chosen_id: Int? = store.lesson?.writer_id
  var is_adding = false

  live chosen: Writer? =
    store.all_writers.first_where(it => it.id == @chosen_id) else store.all_writers.first()

  <header>
    <hgroup>
      <h1>"Writers"</h1>
      <p>
        "Everyone writes by ear in their own way. Mappings say what each writer's letters mean."
      </p>
    </hgroup>
    <button on.click={@is_adding = true}><Icon name={icons.plus}/>"New writer"</button>
  </header>
  if @chosen is some(writer) {
    <tabs.Tabs
      id="writers"
      aria-label="Writers"
      items={store.all_writers.map(it => it.id)}
      selected={writer.id}
      on.select={@chosen_id = value}
    >
      view label(id) { {store.book.writers.get(id)?.name else ""} }
    </tabs.Tabs>
    <tabs.Panel id="writers" class="columns">
      <div class="paper stack"><MappingEditor key={writer.id} writer={writer}/></div>
      <div class="stack">
        <Trial key={writer.id} writer={writer}/>
        <WriterButtons key={writer.id} writer={writer}/>
      </div>
    </tabs.Panel>
  } else {
    <p class="empty">"There are no writers yet."</p>
  }
  if @is_adding {
    <NameDialog
      title="Add a writer"
      others={store.all_writers}
      on.save={@chosen_id = store.add_writer(value)}
      on.close={@is_adding = false}
    />
  }
}

view Trial(writer: Writer) {
  var typed = ""

  live passages = store.lessons
    .filter(it => it.writer_id == writer.id)
    .flat_map(it => store.convert(it).passages())
  live marked = texts.distinct(
    questions.gather(@passages, store.spelled_two_ways, false, Set())
      .map(it => it.word.token.parts().word)
  )
  live token = Token {
    written: spaces.split_at_spaces(@typed).first() else @marked.first() else "osiyo",
  }

  <div class="paper stack">
    <h2>"Try it out"</h2>
    <input
      aria-label="A word to try"
      autocapitalize="off"
      spellcheck="false"
      placeholder="Type a word as {writer.name} would"
      value={edit @typed}
    />
    <Stages
      token={@token}
      writer={writer}
      analysis={speller.analyze(@token.parts().word, writer, store.spelling.index)}
    />
    if store.spelling.verdict(writer, @token) is :approved(answer) {
      <p class="alert success">"She approved {answer.spelling}, which comes before any mapping."</p>
    }
    if not @marked.is_empty() {
      <p class="muted">"Still marked in {writer.name}'s lessons:"</p>
      <div class="row marked">
        for word in @marked {
          <button class="small" on.click={@typed = word}>{word}</button>
        }
      </div>
    }
  </div>
}

view WriterButtons(writer: Writer) {
  var is_renaming = false

  <div class="row">
    <button on.click={@is_renaming = true}>"Rename"</button>
    <button disabled={store.book.is_writer_in_use(writer.id)} on.click={remove(writer)}>
      "Remove"
    </button>
    if store.book.is_writer_in_use(writer.id) {
      <small class="muted">"A writer with lessons or approved words can't be removed."</small>
    }
  </div>
  if @is_renaming {
    <NameDialog
      title="Rename {writer.name}"
      initial={writer.name}
      others={store.all_writers.filter(it => it.id != writer.id)}
      on.save={store.change_writer(writer.id, it => it.name = copy value)}
      on.close={@is_renaming = false}
    />
  }
}

action remove(writer: Writer) {
  skip if running

  question = "Remove {writer.name} and their mappings?"
  if await dialog.confirm(question, accept: "Remove writer", is_destructive: true) {
    store.remove_writer(writer.id)
  }
}
