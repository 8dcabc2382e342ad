import test_tabs { BrowserTab, css, open_tab }
import ./steps { approve, open_with, syllabary_line }

with test_tabs

const download = "Download what was saved"
const dismiss = "Dismiss this warning"

fn warnings(tab: BrowserTab) -> Int { tab.count(css("main > .alert"), showing: "couldn't be read") }

// Cuts the end off what's saved, and returns what's left.
fn damage(tab: BrowserTab) -> Text {
  saved = tab.stored(:unsent, "notebook") else panic("nothing has been saved")
  cut = saved.first_chars(saved.char_count() - 20)
  tab.store(:unsent, "notebook", cut)
  cut
}

test "what couldn't be read can be downloaded after edits and reloads, until it's dismissed" {
  tab = open_with("svgta = apple")
  approve(tab, "svgta", "ᏒᎦᏔ")
  cut = damage(tab)
  tab.reload()
  expect warnings(tab) == 1 and tab.value("Notes").starts_with("# Greetings")

  tab.type("Notes", "ama = water")
  expect warnings(tab) == 1
  tab.reload()
  expect syllabary_line(tab) == ["ᎠᎹ"] and warnings(tab) == 1
  tab.click(download)
  expect tab.downloads()[0].body == cut.bytes

  tab.click(dismiss)
  tab.click("Cancel")
  tab.reload()
  expect warnings(tab) == 1

  tab.click(dismiss)
  tab.click("Erase it")
  expect warnings(tab) == 0
  tab.reload()
  expect warnings(tab) == 0 and syllabary_line(tab) == ["ᎠᎹ"]
}

fn click_in_warning(tab: BrowserTab, at: Int, label: Str) {
  tab.click(css("main > .alert:nth-child({at + 1}) button", text: label))
}

fn downloaded(tab: BrowserTab, at: Int) -> Text? {
  count = tab.downloads().size
  click_in_warning(tab, at, download)
  expect tab.downloads().size == count + 1
  tab.downloads()[count].body.utf8().map(text => Text(text))
}

type Step = type_notes | reload | damage | dismiss(is_sure: Bool)
type Steps = List<(Step, Bool)> where it.size <= 6

test "every tab offers each notebook that couldn't be read, until it's dismissed with a yes" (
  steps: Steps,
) {
  tabs = [open_tab("/"), open_tab("/")]
  var owed = List<Text>()
  for number, (step, is_in_first) in steps {
    tab = tabs[if is_in_first { 0 } else { 1 }]
    match step {
      :type_notes => tab.type("Notes", "ama = water {number}")
      :reload => tab.reload()
      :damage => {
        tab.type("Notes", "ᎠᎹ = water {number}")
        owed.push("{damage(tab)} \r\n{number}")
        tab.store(:unsent, "notebook", owed[owed.size - 1])
      }
      :dismiss(is_sure) => if not owed.is_empty() {
        text = downloaded(tab, number % owed.size)
        click_in_warning(tab, number % owed.size, dismiss)
        tab.click(if is_sure { "Erase it" } else { "Cancel" })
        if is_sure { owed.retain(it => it != text) }
      }
    }

    for it in tabs { expect warnings(it) == owed.size }
  }

  // Chromium drops a tab's eleventh download in a second, so this isn't done after every step.
  for tab in tabs {
    offered = List.filled_by(owed.size, at => downloaded(tab, at) else "")
    expect offered.sorted() == owed.sorted()
  }
}

test "with no room for a copy, the text stays, and dismissing it keeps the edits since" {
  tab = open_with("svgta = apple")
  cut = damage(tab)
  tab.set_storage_full(true)
  tab.type("Notes", "ama = water")
  expect downloaded(tab, 0) == cut and tab.count(css("main > .alert")) == 2

  tab.set_storage_full(false)
  tab.click(dismiss)
  tab.click("Erase it")
  tab.reload()
  expect tab.count(css("main > .alert")) == 0 and syllabary_line(tab) == ["ᎠᎹ"]
}

test "a tab that comes on the text only as it saves still warns" {
  tab = open_with("svgta = apple")
  tab.store(:unsent, "notebook", "\{ broken", is_heard: false)
  tab.type("Notes", "ama = water")
  expect downloaded(tab, 0) == "\{ broken"
}

test "a yes erases only the text that was asked about" {
  first = open_with("svgta = apple")
  _ = damage(first)
  first.click(dismiss)
  second = open_with("ama = water")
  later = damage(second)
  first.click("Erase it")
  expect warnings(second) == 1 and downloaded(second, 0) == later
}
