// Shows how one word was divided, and records the elder's spelling for it.
import icons { Icon }
import locale
import widgets/dialog
import widgets/toasts
import ../rules/answers { Clash }
import ../rules/one_answer { Answer }
import ../rules/speller { Analysis }
import ../rules/syllabary { Spelling }
import ../rules/texts
import ../rules/tokens { Token }
import ../rules/typing
import ../rules/word_keys { WordKey }
import ../rules/wording
import ../rules/writers { Writer }
import ../store
import ./chart_grid { ChartGrid }
import ./stages { Stages }

data Subject { token: Token, word_key: WordKey }

var subject: Subject? = none

// An answer that isn't recorded until the person chooses what becomes of her earlier one.
var clash: Clash? = none

// `word_key` is where the answer will be filed, unless the person changes that.
pub fn open(token: Token, word_key: WordKey) { @subject = Subject { token, word_key } }

fn close() { @subject = none }

// Records her spelling, or asks first if it would replace one that she gave for other English.
pub fn record(word_key: WordKey, token: Token, spelling: Spelling, overruled: Answer? = none) {
  is_saved = store.approve(word_key, token, spelling, overruled) catch found {
    @clash = found
    return
  }

  @clash = none
  if is_saved and @subject is not none {
    toasts.show("“{token.parts().word}” is now {spelling}.", kind: :success)
    close()
  }
}

action withdraw(answer: Answer) {
  skip if running

  is_sure = await dialog.confirm(
    "Withdraw her answer for “{answer.token.parts().word}”?",
    detail: "It will leave the word list, and lessons will stop using it.",
    accept: "Withdraw",
    is_destructive: true,
  )

  // Meanwhile another tab may have put a spelling in its place that she means to keep.
  now = store.elders_answers.by_word.get(answer.word_key) else answer
  if is_sure and now.spelling == answer.spelling {
    store.withdraw(answer.word_key)
    close()
  }
}

pub view AnswerDialog() {
  Subject { token, word_key } = @subject else return
  writer = store.book.writers.get(word_key.writer_id) else return

  <dialog.Dialog class="answer" aria-label="Spelling of {token.parts().word}" on.close={close()}>
    <header>
      <h2>{token.parts().word}</h2>
      if not token.own_english.is_empty() { <p class="muted">"“{token.own_english}”"</p> }
    </header>
    <AnswerForm
      key={word_key.id()}
      token={token}
      word_key={renumbered(word_key, token)}
      writer={writer}
    />
  </dialog.Dialog>
}

// A rival moves up when another tab withdraws the one before it.
fn renumbered(word_key: WordKey, token: Token) -> WordKey {
  if store.elders_answers.find(word_key) is not none { return word_key }
  word_key.as_rival(store.spelling.lookup.key_for(word_key.writer_id, token).rival)
}

pub view ClashDialog() {
  Clash { earlier, later } = @clash else return
  title = "She has another spelling for “{later.token.parts().word}”"
  others = wording.listed_english(earlier.tokens_besides([later.asked_about()]))

  <dialog.AlertDialog class="clash" aria-label={title} on.close={@clash = none}>
    <h2>{title}</h2>
    <p>"She approved " <span lang="chr">{earlier.spelling}</span> " for {others}."</p>
    <p>
      "The new spelling is "
      <span lang="chr">{later.spelling}</span>
      ". If you keep both, it's only for {wording.quoted_english(later.token)}."
    </p>
    <footer>
      <button on.click={@clash = none}>"Cancel"</button>
      <button
        class="ghost danger"
        on.click={record(later.word_key, later.token, later.spelling, overruled: earlier)}
      >
        "Correct it everywhere"
      </button>
      <button class="primary" on.click={record(later.asked_about(), later.token, later.spelling)}>
        "Keep both"
      </button>
    </footer>
  </dialog.AlertDialog>
}

view AnswerForm(token: Token, word_key: WordKey, writer: Writer) {
  var typed: Text = store.elders_answers.find(word_key)?.spelling else ""
  var is_for_one_meaning = not word_key.meaning.is_empty()
  var problem = ""

  live current = store.elders_answers.find(word_key)
  live analysis = speller.analyze(token.parts().word, writer, store.spelling.index)
  live preview = preview_of(@typed)

  fn enter(text: Str) {
    @typed = text
    @problem = ""
  }

  fn approve() {
    spelling = typing.read_spelling(@typed) catch mistake {
      @problem = mistake.message
      return
    }

    exact = word_key.used_as(token)
    filed_under = if @is_for_one_meaning { exact } else { exact.for_any_meaning() }
    record(filed_under, token, spelling)
  }

  <form on.submit={approve()}>
    <div class="halves">
      <div class="stack">
        <Stages token={token} writer={writer} analysis={@analysis}/>
        if @current is some(answer) {
          <p class="alert success">
            "She approved {answer.spelling} on {locale.date(answer.day)}. No rule can change it."
          </p>
        }
        <Choices analysis={@analysis} chosen={@preview} on.choose={enter(value)}/>
        <label>
          "Her spelling"
          <input
            class="typed"
            autocomplete="off"
            autocapitalize="off"
            spellcheck="false"
            placeholder="ᏣᎳᎩ or tsa-la-gi"
            value={@typed}
            on.input={enter(value)}
          />
        </label>
        if @preview is some(spelling) and spelling != @typed {
          <p class="preview">"That's " <span lang="chr">{spelling}</span></p>
        }
        if not @problem.is_empty() { <p class="alert danger" role="alert">{@problem}</p> }
        <label>
          // An answer for one meaning would go on hiding a new one for any meaning.
          <input
            type="checkbox"
            checked={edit @is_for_one_meaning}
            disabled={@current is some(answer) and answer.is_kept()}
          />
          if token.has_english() {
            "Only where the English is “{token.english()}”"
          } else {
            "Only where it has no English"
          }
        </label>
      </div>
      <Keyboard typed={@typed} on.edit={enter(value)}/>
    </div>
    <footer>
      if @current is some(answer) {
        <button type="button" class="ghost danger" on.click={withdraw(answer)}>
          "Withdraw her answer"
        </button>
      }
      <button type="button" on.click={close()}>"Cancel"</button>
      <button class="primary">"She approves this"</button>
    </footer>
  </form>
}

view Choices(analysis: Analysis, chosen: Text?, on.choose: Text) {
  live precedents = store.spelling.precedents(analysis).map(it => Text(it.spelling))

  <div class="choices" role="group" aria-label="Spellings to choose from">
    for choice in texts.distinct(@precedents + analysis.spellings()) {
      <button
        type="button"
        aria-label={choice}
        aria-pressed={chosen == choice}
        on.click={on.choose(choice)}
      >
        <span lang="chr">{choice}</span>
        if @precedents.has(choice) { <small>"in the word list"</small> }
      </button>
    }
  </div>
}

view Keyboard(typed: Str, on.edit: Text) {
  <div class="stack keyboard">
    <ChartGrid label="Syllabary keyboard">
      view tile(character) {
        name = character.usual_sounds[0]
        <button
          type="button"
          aria-label="Type {name}"
          on.click={on.edit("{typed}{character.glyph}")}
        >
          <span lang="chr">{character.glyph}</span>
          <small>{name}</small>
        </button>
      }
    </ChartGrid>
    <button
      type="button"
      class="small"
      disabled={typed.is_empty()}
      on.click={on.edit(typed.first_chars(typed.char_count() - 1))}
    >
      <Icon name={icons.delete}/>"Erase the last character"
    </button>
  </div>
}

fn preview_of(typed: Str) -> Text? {
  Text(typing.read_spelling(typed) catch _ { return none })
}
