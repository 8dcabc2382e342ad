// The page's state: the notebook, which is saved in the browser, and what's worked out from it.
import locale
import storage
import time
import ./rules/answers { Clash }
import ./rules/chart { Chart }
import ./rules/handout { Handout }
import ./rules/notebook { Lesson, Notebook }
import ./rules/one_answer { Answer }
import ./rules/preview { Choices, Preview }
import ./rules/sample
import ./rules/speller { Speller }
import ./rules/syllabary { Spelling }
import ./rules/texts
import ./rules/tokens { Token }
import ./rules/word_keys { WordKey }
import ./rules/writers { Writer }

const notebook_key = "notebook"

// An elder's time is hard to come by, so this uses the area that survives a browser's crash.
live saved =
  storage.slot(notebook_key, sample.notebook(), from_text: notebook.read_saved, area: :unsent)

pub live book: Notebook = @saved.value
pub live is_unsaved = @saved.has_failed

// Each saved notebook that couldn't be read, exactly as it was, until it's erased.
pub var unread_texts = List<Text>()

live other_tabs = storage.watch(notebook_key, on.outside_change: find_unread())

// A tab that was asleep may come on such a text only as it saves, so this looks after each change.
task follow_unread {
  restart on @saved.is_unreadable, @book

  find_unread()
}

// These are named apart from the book, so that typing in a lesson doesn't rebuild the speller.
pub live syllable_chart = @book.chart
pub live all_writers: List<Writer> = @book.writers.values()
pub live elders_answers = @book.answers
pub live spelling = Speller(@syllable_chart, @all_writers, @elders_answers)
pub live spelled_two_ways = @spelling.spelled_two_ways

// Each tab has its own open lesson. Until one is chosen, that's the newest.
live chosen_lesson = storage.slot("lesson", 0, area: :session)
pub live lessons: List<Lesson> = @book.lessons.values().sorted_by(lesson => -lesson.id)

pub live lesson: Lesson? =
  @lessons.first_where(it => it.id == @chosen_lesson.value) else @lessons.first()

pub fn writer_of(lesson: Lesson) -> Writer { @book.writers[lesson.writer_id] }

pub fn convert(lesson: Lesson) -> Handout {
  handout.convert(lesson.notes, writer_of(lesson), @spelling)
}

pub fn open_lesson(id: Int) { @chosen_lesson.set(id) }

pub fn change_lesson(id: Int, change: pure fn(edit Lesson)) {
  // This keeps the lesson open here, even if another tab adds a newer one.
  open_lesson(id)
  @saved.change(it => it.change_lesson(id, change))
}

// Each change to her answers goes through here, since it may have made or settled rivals.
fn change_answers<R: Owned, E>(change: pure fn(edit Notebook) -> R fails E) -> R fails E {
  @saved.change(it => {
    outcome = change(edit it)
    it.refile()
    outcome
  })
}

// Returns false if the answer couldn't be saved. It fails if it clashes with any but `overruled`.
pub fn approve(word_key: WordKey, token: Token, spelling: Spelling, overruled: Answer?) -> Bool
    fails Clash {
  answer = Answer { word_key, token, spelling, day: today() }
  change_answers(it => it.approve(answer, overruled)) and not @saved.has_failed
}

pub fn withdraw(word_key: WordKey) { change_answers(it => it.withdraw(word_key)) }

pub fn add_lesson(title: Str, writer_id: Int) {
  if @saved.change(it => it.add_lesson(title, writer_id)) is some(id) { open_lesson(id) }
}

pub fn remove_lesson(id: Int) { @saved.change(it => it.remove_lesson(id)) }

pub fn add_writer(name: Str) -> Int { @saved.change(it => it.add_writer(name)) }

pub fn change_writer(id: Int, change: pure fn(edit Writer)) {
  @saved.change(it => it.change_writer(id, change))
}

pub fn remove_writer(id: Int) { @saved.change(it => it.remove_writer(id)) }

pub fn change_chart(change: pure fn(edit Chart)) { @saved.change(it => it.change_chart(change)) }

// Returns false, and changes nothing, if an answer would be lost that isn't one of `warned_of`.
pub fn replace_all(backup: Notebook, warned_of: [Answer]) -> Bool {
  @saved.change(it => it.restore(backup, warned_of))
}

// Returns false, and changes nothing, unless `shown` is still the preview and has all its choices.
pub fn join(backup: Notebook, shown: Preview, choices: Choices) -> Bool {
  change_answers(it => it.join(backup, shown, choices))
}

// Before the slot saves over a text that it couldn't read, it copies that to "notebook.unread", or
// to "notebook.unread.2" and so on if that's taken.
fn unread_keys() -> List<Text> {
  Storage.keys(:unsent).filter(it => {
    it.starts_with("{notebook_key}.unread") or (it == notebook_key and @saved.is_unreadable)
  })
}

fn find_unread() {
  @unread_texts = texts.distinct(unread_keys().filter_map(it => Storage.get(:unsent, it)))
}

pub fn erase_unread(text: Str) {
  shown = copy @book
  for storage_key in unread_keys() {
    if Storage.get(:unsent, storage_key) != text { continue }
    _ = Storage.set(:unsent, storage_key, none)

    // Edits that there was no room to save beside the text are saved in its place.
    if storage_key == notebook_key { @saved.set(shown) }
  }

  find_unread()
}

pub fn today() -> time.Date { locale.local_date(Clock.now()) else time.date(Clock.now()) }
