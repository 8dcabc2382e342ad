import test_tabs { BrowserTab, css, open_tab }
import ./steps { approve, open_with, syllabary_line }

with test_tabs

const download = "Download what was saved"
const dismiss = "Dismiss this warning"

fn warnings(tab: BrowserTab) -> Int { tab.count(css("main > .alert"), showing: "couldn't be read") }

// Cuts the end off what's saved, and returns what's left.
fn damage(tab: BrowserTab) -> Text {
  saved = tab.stored(:unsent, "notebook") else panic("nothing has been saved")
  cut = saved.first_chars(saved.char_count() - 20)
  tab.store(:unsent, "notebook", cut)
  cut
}

test "what couldn't be read can be downloaded after edits and reloads, until it's dismissed" {
  tab = open_with("svgta = apple")
  approve(tab, "svgta", "ᏒᎦᏔ")
  cut = damage(tab)
  tab.reload()
  expect warnings(tab) == 1 and tab.value("Notes").starts_with("# Greetings")

  tab.type("Notes", "ama = water")
  expect warnings(tab) == 1
  tab.reload()
  expect syllabary_line(tab) == ["ᎠᎹ"] and warnings(tab) == 1
  tab.click(download)
  expect tab.downloads()[0].body == cut.bytes

  tab.click(dismiss)
  tab.click("Cancel")
  tab.reload()
  expect warnings(tab) == 1

  tab.click(dismiss)
  tab.click("Erase it")
  expect warnings(tab) == 0
  tab.reload()
  expect warnings(tab) == 0 and syllabary_line(tab) == ["ᎠᎹ"]
}
