// The word list, which has every spelling that the elder has approved.
import browser
import icons { Icon }
import extra/data_table
import ../rules/word_list { Entry }
import ../store
import ./answer_dialog

pub view WordsScreen() {
  live entries = word_list.entries(store.book)

  <header>
    <hgroup>
      <h1>"Word list"</h1>
      <p>
        "The spellings that the elder has approved."
        <span class="screen-only">" Select one to change it."</span>
      </p>
    </hgroup>
    if not @entries.is_empty() {
      <div class="row screen-only">
        <button
          on.click={Files.download(File([word_list.to_csv(@entries)], "cherokee-word-list.csv"))}
        >
          <Icon name={icons.download}/>"Download as CSV"
        </button>
        <button class="primary" on.click={Window.print()}>
          <Icon name={icons.printer}/>"Print the list"
        </button>
      </div>
    }
  </header>
  if @entries.is_empty() {
    <div class="paper empty">
      <h2>"She hasn't approved any words yet"</h2>
      <p>
        "Open a lesson and go through the elder's sheet with her. Each answer will be kept here."
      </p>
      <a class="button primary" href="?view=lesson">"Go to the lesson"</a>
    </div>
  } else {
    <div class="paper stack"><WordTable entries={@entries}/></div>
  }
}

view WordTable(entries: List<Entry>) {
  live columns = [
    data_table.column("spelling", "Syllabary"),
    data_table.column("syllables", "Syllables"),
    data_table.column("written", "As written"),
    data_table.column("english", "English"),
    data_table.column("writer", "Writer", filter: true),
    data_table.column("approved", "Approved"),
  ]
  live table = data_table.table(entries, entry => entry.id, @columns, is_paged: false)

  <div class="screen-only"><data_table.Toolbar table={@table}/></div>
  <data_table.Table table={@table} label="Approved words" class="words">
    view cell(entry, field) {
      if field == "spelling" {
        <button class="link spelling" lang="chr" title="Change or withdraw" on.click={open(entry)}>
          {entry.spelling}
        </button>
      } else {
        "{@table.cell_text(entry, field)}"
      }
    }
  </data_table.Table>
  <data_table.Footer table={@table}/>
}

fn open(entry: Entry) {
  for word_key, answer in store.elders_answers.by_word {
    if word_key.id() == entry.id { answer_dialog.open(answer.token, word_key) }
  }
}
