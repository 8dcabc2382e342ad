// One word comes back with other English, in every order, and her answers are recorded from the
// notes.
import test_tabs { BrowserTab, css }
import ./steps { enter_spelling, first_words, open_with }

with test_tabs

// `meaning` is the English that "ata" has to itself.
table Use | line: Str                   | meaning: Str {
  bare    | "ata"                       | ""
  phrase  | "ata agiha = I have it"     | ""
  wood    | "Ata = Wood"                | "wood"
  paired  | "ata agiha = wood | I have" | "wood"
  girl    | "ata = girl"                | "girl"
}

fn Use.sense(self) -> Str {
  if @meaning.is_empty() { @line } else { @meaning }
}

fn notes_of(uses: [Use]) -> Text { uses.map(it => it.line).join("\n") }

fn passage(at: Int) -> Text { ".passage:nth-child({at + 1})" }

fn approve_line(tab: BrowserTab, at: Int, spelling: Str) {
  tab.click(css("{passage(at)} .word:first-child"))
  enter_spelling(tab, spelling)
}

test "where a word has two meanings, an answer for one doesn't pass for the other's, or replace it" {
  set_time_limit(2m)
  first = each(Use.bare, Use.phrase, Use.wood, Use.paired, Use.girl)
  tab = open_with(first.line)
  approve_line(tab, 0, "ᎠᏓ")

  uses: List<Use> = [first, :bare, :phrase, :wood, :paired, :girl]
  tab.type("Notes", notes_of(uses))
  for at, use in uses {
    is_unasked = not use.meaning.is_empty() and use.meaning != first.meaning
    expect tab.count(css("{passage(at)} .doubt")) == if is_unasked { 1 } else { 0 }
  }

  // Each use gets a spelling of its own, and a use that has been answered keeps its sense's latest.
  var latest = Map<Text, Text>()
  latest[first.sense()] = "ᎠᏓ"
  for at in 1..uses.size {
    spelling = "Ꭰ".repeat(at)
    approve_line(tab, at, spelling)
    latest[uses[at].sense()] = spelling
    expect first_words(tab)[..=at] == uses[..=at].map(use => latest[use.sense()])
  }
}
