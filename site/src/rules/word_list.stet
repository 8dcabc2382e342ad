// The elder's answers as a list for later lessons.
import csv
import fields
import time
import ./answers { Answer }
import ./chart
import ./notebook { Notebook }

pub data Entry {
  id: Text,
  spelling: Text,
  syllables: Text,
  written: Text,
  english: Text,
  writer: Text,
  approved: time.Date,
}

pub Entry is fields.Fields

// They're in the syllabary's own order.
pub fn entries(book: Notebook) -> List<Entry> {
  var all = book.answers.by_word.map((word_key, answer) => Entry {
    id: word_key.id(),
    spelling: answer.spelling,
    syllables: chart.names_of(answer.spelling),
    written: answer.token.parts().word,
    english: english_of(answer),
    writer: book.writers[word_key.writer_id].name,
    approved: answer.day,
  })

  all.sort_by(entry => entry.spelling[..])
  all
}

// A word that had no English of its own is shown with its phrase's, which isn't its meaning.
fn english_of(answer: Answer) -> Text {
  token = answer.token
  if token.meaning.is_empty() and not token.context.is_empty() {
    "in “{token.context}”"
  } else {
    token.meaning
  }
}

pub fn to_csv(rows: [Entry]) -> Text {
  var out = csv.Writer.for_people(',')
  out.write_row(["Syllabary", "Syllables", "As written", "English", "Writer", "Approved"])
  for row in rows {
    out.write_row([
      row.spelling,
      row.syllables,
      row.written,
      row.english,
      row.writer,
      "{row.approved}",
    ])
  }

  // Without this mark, Excel wouldn't read the syllabary as UTF-8.
  "\u{feff}{out.take_text()}"
}
