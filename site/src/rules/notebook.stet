// All that the page saves.
import json { Json }
import unicode
import ./answers { Answers, Clash }
import ./chart { Chart }
import ./comparison
import ./one_answer { Answer }
import ./preview { Choices, Compared, Preview, Share }
import ./refiling
import ./rivals { Lookup }
import ./syllabary { Spelling }
import ./tokens { Token }
import ./withdrawals { Withdrawal, Withdrawn }
import ./word_keys { WordKey }
import ./writers { Writer }

part joining
part opening
part proofs/joining

pub data Lesson is Json { key id: Int, title: Text, writer_id: Int, notes: Text = "" }

pub fn Lesson.name(self) -> Text {
  if @title.is_blank() { "Untitled lesson" } else { @title }
}

pub type Notebook {
  pub readonly chart: Chart,
  pub readonly writers: Map<Int, Writer>,
  pub readonly lessons: Map<Int, Lesson>,
  pub readonly answers: Answers,
  pub readonly withdrawals: List<Withdrawal> = [],
  next_id: Int,
}
  // An id is never used again, so a new writer can't inherit another's answers.
  claim every id, writer in @writers { writer.id == id and id < @next_id }
  claim every id, lesson in @lessons { lesson.id == id and id < @next_id }

  // No lesson and no answer is left without its writer.
  claim every _, lesson in @lessons { @writers.has(lesson.writer_id) }
  claim every word_key, _ in @answers.by_word { @writers.has(word_key.writer_id) }

  // No other change touches the elder's answers, even one that's added later.
  claim every method except [approve, withdraw, restore, join, join_share, refile] {
    identical(@answers, old @answers)
  }

  // Only opening a backup forgets a withdrawal.
  claim every method except [restore] {
    every it in old @withdrawals { @withdrawals.has(it) }
  }

pub Notebook is Json

pub fn Notebook.new() -> Notebook {
  Notebook { chart: Chart(), writers: Map(), lessons: Map(), answers: Answers(), next_id: 1 }
}

// Reads what this page saved, or what it saved when words and English were compared differently.
pub fn read_saved(text: Str) -> Notebook? {
  var book = try json.try_decode<Notebook>(text)
  book.refile()
  book
}

// It's called after each change to her answers too, since that may have settled two rivals.
pub fn Notebook.refile(edit self) {
  claim every _, answer in old @answers.by_word { refiling.holds(@answers, answer) }
  claim refiling.has_spellings_from(@answers, old @answers)
  claim identical(self, Notebook { ..old self, answers: @answers })

  @answers = refiling.refiled(@answers)
}

// Returns false if the word's writer has gone, as may have happened in another tab. It fails if the
// answer clashes with any but `overruled`, which the person has seen and has chosen to replace.
pub fn Notebook.approve(edit self, answer: Answer, overruled: Answer? = none) -> Bool fails Clash {
  claim if succeeds { result == @writers.has(answer.word_key.writer_id) }
  claim if succeeds and result {
    @answers.find(answer.word_key) is some(now)
      and now.spelling == answer.spelling
      and now.was_given_for(answer.asked_about())
  }

  claim every other, hers in old @answers.by_word {
    answer.changes(hers) or @answers.by_word.get(other) == hers
  }

  // It stops for just another spelling that she gave for other English, and then changes nothing.
  claim fails
    == ((old @answers).by_word.get(answer.word_key) is some(hers)
      and hers != overruled
      and hers.spelling != answer.spelling
      and not hers.tokens_besides([answer.asked_about()]).is_empty())

  claim if fails { identical(self, old self) }

  // What she gave for one English keeps its spelling, and stays hers for that English, whatever is
  // recorded for another, unless it's the very answer that was overruled.
  claim every word_key: WordKey {
    if word_key != answer.asked_about()
        and word_key != answer.word_key
        and (old @answers).find(word_key) is some(hers)
        and hers.was_given_for(word_key)
        and hers != overruled {
      @answers.find(word_key) is some(now)
        and now.spelling == hers.spelling
        and now.was_given_for(word_key)
    }
  }

  // Once an answer is kept to one meaning, nothing that she said of that meaning reaches another.
  claim if succeeds and result and not answer.word_key.meaning.is_empty() {
    every meaning: Text {
      if @answers.find(WordKey { ..answer.word_key, meaning }) is some(found) {
        not found.was_given_for(answer.word_key)
          or (found.word_key.meaning == meaning and not meaning.is_empty())
      }
    }
  }

  if not @writers.has(answer.word_key.writer_id) { return false }
  if @answers.clash(answer) is some(clash) and clash.earlier != overruled { fail clash }
  @answers.record(answer)
  true
}

pub fn Notebook.withdraw(edit self, word_key: WordKey) {
  claim not @answers.by_word.has(word_key)
  claim if (old @answers).by_word.get(word_key) is some(hers) {
    @withdrawals.has(Withdrawal {
      writer_name: @writers[word_key.writer_id].name,
      word: word_key.word,
      spelling: hers.spelling,
    })
  }

  claim every other, hers in old @answers.by_word {
    other == word_key or @answers.by_word.get(other) == hers
  }

  answer = @answers.by_word.get(word_key) else return
  writer_name = @writers[word_key.writer_id].name
  @remember(Withdrawal { writer_name, word: word_key.word, spelling: answer.spelling })
  @answers.withdraw(word_key)
}

fn Notebook.remember(edit self, withdrawal: Withdrawal) {
  if not @withdrawals.has(withdrawal) { @withdrawals.push(withdrawal) }
}

pub fn Notebook.withdrawals_of(self, writer_name: Str) -> Withdrawn {
  Withdrawn(@withdrawals, writer_name)
}

pub fn Notebook.change_chart(edit self, change: pure fn(edit Chart)) { change(edit @chart) }

pub fn Notebook.add_writer(edit self, name: Str) -> Int {
  claim @writers.has(result) and not (old @writers).has(result)

  id = @next_id
  @next_id += 1
  @writers[id] = Writer { id, name }
  id
}

pub fn Notebook.change_writer(edit self, id: Int, change: pure fn(edit Writer)) {
  var writer = copy @writers.get(id) else return
  change(edit writer)

  // An old copy may have the writer under either name.
  if writer.name != @writers[id].name {
    for it in @withdrawals_of(@writers[id].name).all {
      @remember(Withdrawal { ..it, writer_name: writer.name })
    }
  }

  @writers[id] = Writer { ..writer, id }
}

pub fn Notebook.is_writer_in_use(self, id: Int) -> Bool {
  @lessons.any((_, lesson) => lesson.writer_id == id)
    or @answers.by_word.any((word_key, _) => word_key.writer_id == id)
}

pub fn Notebook.remove_writer(edit self, id: Int) {
  if not @is_writer_in_use(id) { @writers.retain((other, _) => other != id) }
}

// Returns the lesson's id, or none if there's no such writer.
pub fn Notebook.add_lesson(edit self, title: Str, writer_id: Int, notes: Str = "") -> Int? {
  if not @writers.has(writer_id) { return none }
  id = @next_id
  @next_id += 1
  @lessons[id] = Lesson { id, title, writer_id, notes }
  id
}

pub fn Notebook.change_lesson(edit self, id: Int, change: pure fn(edit Lesson)) {
  var lesson = copy @lessons.get(id) else return
  change(edit lesson)
  if @writers.has(lesson.writer_id) { @lessons[id] = Lesson { ..lesson, id } }
}

pub fn Notebook.remove_lesson(edit self, id: Int) { @lessons.retain((other, _) => other != id) }
