import test_tabs { BrowserTab, css, open_tab }
import ./steps { approve, open_with, syllabary_line }

with test_tabs

const download = "Download what was saved"
const dismiss = "Dismiss this warning"

fn warnings(tab: BrowserTab) -> Int { tab.count(css("main > .alert"), showing: "couldn't be read") }

// Cuts the end off what's saved, and returns what's left.
fn damage(tab: BrowserTab) -> Text {
  saved = tab.stored(:unsent, "notebook") else panic("nothing has been saved")
  cut = saved.first_chars(saved.char_count() - 20)
  tab.store(:unsent, "notebook", cut)
  cut
}

test "what couldn't be read can be downloaded after edits and reloads, until it's dismissed" {
  tab = open_with("svgta = apple")
  approve(tab, "svgta", "ᏒᎦᏔ")
  cut = damage(tab)
  tab.reload()
  expect warnings(tab) == 1 and tab.value("Notes").starts_with("# Greetings")

  tab.type("Notes", "ama = water")
  expect warnings(tab) == 1
  tab.reload()
  expect syllabary_line(tab) == ["ᎠᎹ"] and warnings(tab) == 1
  tab.click(download)
  expect tab.downloads()[0].body == cut.bytes

  tab.click(dismiss)
  tab.click("Cancel")
  tab.reload()
  expect warnings(tab) == 1

  tab.click(dismiss)
  tab.click("Erase it")
  expect warnings(tab) == 0
  tab.reload()
  expect warnings(tab) == 0 and syllabary_line(tab) == ["ᎠᎹ"]
}

fn click_in_warning(tab: BrowserTab, at: Int, label: Str) {
  tab.click(css("main > .alert:nth-child({at + 1}) button", text: label))
}

fn downloaded(tab: BrowserTab, at: Int) -> Text? {
  click_in_warning(tab, at, download)
  (try tab.downloads().last()).body.utf8().map(text => Text(text))
}

type Step = type_notes | reload | damage | dismiss(is_sure: Bool)
type Steps = List<(Step, Bool)> where it.size <= 10

test "every tab offers each notebook that couldn't be read, until it's dismissed with a yes" (
  steps: Steps,
) {
  set_time_limit(2m)
  tabs = [open_tab("/"), open_tab("/")]
  var owed = List<Text>()
  for number, (step, is_in_first) in steps {
    tab = tabs[if is_in_first { 0 } else { 1 }]
    match step {
      :type_notes => tab.type("Notes", "ama = water {number}")
      :reload => tab.reload()
      :damage => {
        tab.type("Notes", "ᎠᎹ = water {number}")
        owed.push("{damage(tab)} \r\n{number}")
        tab.store(:unsent, "notebook", owed[owed.size - 1])
      }
      :dismiss(is_sure) => if not owed.is_empty() {
        text = downloaded(tab, number % owed.size)
        click_in_warning(tab, number % owed.size, dismiss)
        tab.click(if is_sure { "Erase it" } else { "Cancel" })
        if is_sure { owed.retain(it => it != text) }
      }
    }

    for it in tabs {
      expect warnings(it) == owed.size
      offered = List.filled_by(owed.size, at => downloaded(it, at))
      expect owed.all(text => offered.has(text))
    }
  }
}
