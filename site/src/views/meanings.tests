// One word comes back with other English, in every order, and her answers are recorded from the
// notes.
import test_tabs { BrowserTab, css }
import ./steps { enter_spelling, first_words, open_with }

with test_tabs

// `own` is the English that "ata" has to itself.
table Use | line: Str                   | own: Str {
  bare    | "ata"                       | ""
  phrase  | "ata agiha = I have it"     | ""
  wood    | "Ata = Wood"                | "wood"
  paired  | "ata agiha = wood | I have" | "wood"
  girl    | "ata = girl"                | "girl"
}

fn Use.meaning(self) -> Str {
  if @own.is_empty() { @line } else { @own }
}

fn notes_of(uses: [Use]) -> Text { uses.map(it => it.line).join("\n") }

fn passage(at: Int) -> Text { ".passage:nth-child({at + 1})" }

fn approve_line(tab: BrowserTab, at: Int, spelling: Str) {
  tab.click(css("{passage(at)} .word:first-child"))
  enter_spelling(tab, spelling)
}

test "where a word has two meanings, an answer for one doesn't pass for the other's, or replace it" {
  set_time_limit(2m)
  first = each(Use.bare, Use.phrase, Use.wood, Use.paired, Use.girl)
  tab = open_with(first.line)
  approve_line(tab, 0, "ᎠᏓ")

  uses: List<Use> = [first, :bare, :phrase, :wood, :paired, :girl]
  tab.type("Notes", notes_of(uses))
  for at, use in uses {
    is_unasked = not use.own.is_empty() and use.own != first.own
    expect tab.count(css("{passage(at)} .doubt")) == if is_unasked { 1 } else { 0 }
  }

  // Each use gets a spelling of its own, and a use that has been answered keeps its meaning's
  // latest.
  var latest = Map<Text, Text>()
  latest[first.meaning()] = "ᎠᏓ"
  for at in 1..uses.size {
    spelling = "Ꭰ".repeat(at)
    approve_line(tab, at, spelling)
    latest[uses[at].meaning()] = spelling
    expect first_words(tab)[..=at] == uses[..=at].map(use => latest[use.meaning()])
  }
}
