// The elder's answers as a list for later lessons.
import csv
import fields
import time
import ./chart
import ./notebook { Notebook }
import ./wording

pub data Entry {
  id: Text,
  spelling: Text,
  syllables: Text,
  written: Text,
  english: Text,
  writer: Text,
  approved: time.Date,
}

pub Entry is fields.Fields

// They're in the syllabary's own order.
pub fn entries(book: Notebook) -> List<Entry> {
  var all = book.answers.by_word.map((word_key, answer) => Entry {
    id: word_key.id(),
    spelling: answer.spelling,
    syllables: chart.names_of(answer.spelling),
    written: answer.token.parts().word,
    english: wording.english_column(answer.token),
    writer: book.writers[word_key.writer_id].name,
    approved: answer.day,
  })

  all.sort_by(entry => entry.spelling[..])
  all
}

pub fn to_csv(rows: [Entry]) -> Text {
  var out = csv.Writer.for_people(',')
  out.write_row(["Syllabary", "Syllables", "As written", "English", "Writer", "Approved"])
  for row in rows {
    out.write_row([
      row.spelling,
      row.syllables,
      row.written,
      row.english,
      row.writer,
      "{row.approved}",
    ])
  }

  // Without this mark, Excel wouldn't read the syllabary as UTF-8.
  "\u{feff}{out.take_text()}"
}
