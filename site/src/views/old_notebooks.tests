// Notebooks as earlier versions of the page saved them.
import json
import test_tabs { BrowserTab, open_tab }
import ../rules/sample
import ./backup_steps { open_backup }

// An answer from this day of January. It's filed under its English just as that's typed, and under
// its word too, unless it's `filed_as` something else.
pub fn old_answer(
  word: Str,
  english: Str,
  spelling: Str,
  day: Int,
  is_kept: Bool = false,
  filed_as: Str? = none,
) -> Text {
  meaning = if is_kept { english } else { "" }
  word_key = json.fill(`{"writer_id": 1, "word": ?, "meaning": ?}`, filed_as else word, meaning)
  token = json.fill(`{"written": ?, "meaning": ?, "context": ?}`, word, english, english)
  rest = "\"spelling\":\"{spelling}\",\"day\":\"2027-01-0{day}\",\"later_tokens\":[]"
  "[{word_key},\{\"word_key\":{word_key},\"token\":{token},{rest}}]"
}

pub const four_shapes = "a'ta = wood\na’ta = wood\nA‘ta, = wood\naʼta = wood"

// Two rivals for "wood". The straight apostrophe's is the first rival, though it's saved last.
pub const wood_rivals: List<Text> = [
  old_answer("a’ta", "wood", "ᎠᏔ", 7),
  old_answer("a'ta", "wood", "ᎠᏓ", 5),
]

// The sample, with a new lesson of Mara's and these answers of that time.
pub fn old_notebook(notes: Str, given: [Text]) -> Text {
  var book = sample.notebook()
  _ = book.add_lesson("Wood", 1, notes)
  json.encode(book).replace(`"by_word":[]`, "\"by_word\":[{given.join(",")}]")
}

// The notebook with a withdrawal of Mara's, which is saved under `word` just as that's typed.
pub fn with_withdrawal(saved: Str, word: Str, spelling: Str) -> Text {
  withdrawal = json.fill(`{"writer_name": "Mara", "word": ?, "spelling": ?}`, word, spelling)
  saved.replace(`"withdrawals":[]`, "\"withdrawals\":[{withdrawal}]")
}

pub fn saved_as(text: Str) -> BrowserTab {
  tab = open_tab("/")
  tab.store(:unsent, "notebook", text)
  tab.reload()
  tab
}

pub fn opened_from(backup: Str) -> BrowserTab {
  tab = open_tab("/")
  open_backup(tab, backup)
  tab
}
