// What a backup would add or change without any disagreement.
import fields
import time
import extra/data_table
import ../rules/comparison { Change, Incoming }
import ../rules/notebook { Lesson }
import ../rules/one_answer { Answer }
import ../rules/preview { Choices, Share }
import ../rules/wording
import ../rules/writers { Writer }

pub const withdrawn_note = "She withdrew this spelling here."

pub view Part(title: Str, count: Int, ticked: Int, children: view()) {
  <section class="paper stack" class.none={count == 0} aria-label={title}>
    <h2>
      if ticked == count {
        "{title}: {count.with_commas()}"
      } else {
        "{title}: {ticked.with_commas()} of {count.with_commas()} ticked"
      }
    </h2>
    if count > 0 { children() }
  </section>
}

pub view NewWriters(writers: List<Writer>) {
  <Part title="New writers" count={writers.size} ticked={writers.size}>
    <ul class="list">
      for writer in writers {
        described = writer.mappings.map(it => it.describe()).join(", ")
        <li>
          <div>
            {writer.name}
            <small>
              if described.is_empty() { "No mappings" } else { {described} }
            </small>
          </div>
        </li>
      }
    </ul>
  </Part>
}

pub view NewLessons(shares: List<Share>, edit choices: Choices) {
  live titles = Map.of(shares.flat_map(it => it.ticked_lessons(@choices)), it => (it.id, it.name()))

  <Part title="New lessons" count={shares.sum(it => it.lessons.size)} ticked={@titles.size}>
    <ul class="list">
      for share in shares key share.writer.id {
        for lesson in share.lessons {
          <li class="lesson">
            <label>
              <input
                type="checkbox"
                checked={@choices.is_ticked(lesson)}
                on.change={@choices.lesson_ticks[lesson.id] = checked}
              />
              "{@titles.get(lesson.id) else lesson.name()} · {share.name}"
            </label>
            <details><summary>"Notes"</summary><p class="notes">{lesson.notes}</p></details>
          </li>
        }
      }
    </ul>
  </Part>
}

data Row {
  id: Text,
  spelling: Text,
  written: Text,
  english: Text,
  writer: Text,
  approved: time.Date,
  note: Text,
}

Row is fields.Fields

fn row_of(answer: Answer, writer: Str, note: Str) -> Row {
  Row {
    id: answer.word_key.id(),
    spelling: answer.spelling,
    written: answer.token.parts().word,
    english: wording.scope_of(answer),
    writer,
    approved: answer.day,
    note,
  }
}

pub view NewAnswers(shares: List<Share>, edit choices: comparison.Choices) {
  live additions = Map.of(
    shares.flat_map(it => it.answers.additions.values()),
    it => (it.answer.word_key.id(), it),
  )

  // Those that start unticked come first, where they'll be seen.
  live rows = shares
    .flat_map(share => share.answers.additions.map((_, it) => {
      row_of(it.answer, share.name, if it.is_withdrawn { withdrawn_note } else { "" })
    }))
    .sorted_by(row => row.note.is_empty())
  live ticked = @additions.count((_, it) => @choices.is_ticked(it))

  <Part title="New answers" count={@rows.size} ticked={@ticked}>
    <AnswerTable label="New answers" rows={@rows}>
      view spelling(row) {
        addition = @additions.get(row.id) else return
        <label>
          <input
            type="checkbox"
            aria-label="Add {row.spelling} for {row.writer}'s {row.written}"
            checked={@choices.is_ticked(addition)}
            on.change={@choices.ticks[addition] = checked}
          />
          <span lang="chr">{row.spelling}</span>
        </label>
      }
    </AnswerTable>
  </Part>
}

pub view ChangedAnswers(shares: List<Share>) {
  live rows = shares.flat_map(share => {
    share.answers.changes.map(it => row_of(it.after, share.name, describe_change(it)))
  })

  <Part title="Changed answers" count={@rows.size} ticked={@rows.size}>
    <AnswerTable label="Changed answers" rows={@rows}>
      view spelling(row) { <span lang="chr">{row.spelling}</span> }
    </AnswerTable>
  </Part>
}

fn describe_change(change: Change) -> Text {
  "Until now it's for {wording.scope_of(change.before)}, from {change.before.day}."
}

view AnswerTable(label: Str, rows: List<Row>, spelling: view(Row)) {
  live columns = [
    data_table.column("spelling", "Syllabary", cell_class: "wrap"),
    data_table.column("written", "As written", cell_class: "wrap"),
    data_table.column("english", "English", cell_class: "wrap"),
    data_table.column("writer", "Writer", filter: true),
    data_table.column("approved", "Approved"),
    data_table.column(
      "note",
      "Note",
      hidden: rows.all(it => it.note.is_empty()),
      cell_class: "wrap",
    ),
  ]
  live table = data_table.table(rows, row => row.id, @columns)
  live is_long = rows.size > 25

  if @is_long {
    <data_table.Search table={@table} label="Search {label.lower_ascii()}"/>
  }
  <data_table.Table table={@table} label={label}>
    view cell(row, field) {
      if field == "spelling" {
        <div class="cell">spelling(row)</div>
      } else {
        <div class.cell={field is "written" | "english" | "note"}>
          "{@table.cell_text(row, field)}"
        </div>
      }
    }
  </data_table.Table>
  if @is_long {
    <data_table.Footer table={@table} label="Pages of {label.lower_ascii()}"/>
  }
}
