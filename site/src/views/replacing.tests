// A new spelling is recorded where she has already given another.
import test_tabs { BrowserTab, css, open_tab }
import ./steps { approve, approved, listed_spellings, open_with, start_lesson }

with test_tabs

const question = "dialog[role=alertdialog]"

fn choose(tab: BrowserTab, choice: Str) { tab.click(css("{question} button", text: choice)) }

fn ask_to_replace_wood() -> BrowserTab {
  tab = open_with("ata = wood")
  approve(tab, "ata", "ᎠᏓ")
  start_lesson(tab, "Mara", "ata agiha = I have a girl")
  expect approved(tab) == ["ᎠᏓ"]
  approve(tab, "ata", "ᎠᏔ")
  expect tab.has_text(css(question), "She approved ᎠᏓ for “wood”.")
  tab
}

const three_uses = "ata agiha = I have a girl\nata = wood\nata = firewood"

test "a spelling for other English asks first, and cancelling changes nothing" {
  tab = ask_to_replace_wood()
  choose(tab, "Cancel")
  expect tab.count(css(question)) == 0 and tab.value("Her spelling") == "ᎠᏔ"
  tab.click("Cancel")
  expect listed_spellings(tab) == ["ᎠᏓ"] and approved(tab) == ["ᎠᏓ"]
}

test "keeping both puts the new spelling to its own English alone" {
  tab = ask_to_replace_wood()
  choose(tab, "Keep both")
  tab.type("Notes", three_uses)
  expect listed_spellings(tab) == ["ᎠᏓ", "ᎠᏔ"] and approved(tab) == ["ᎠᏔ", "ᎠᏓ", "ᎠᏓ"]
}

test "correcting it everywhere leaves only the new spelling" {
  tab = ask_to_replace_wood()
  choose(tab, "Correct it everywhere")
  tab.type("Notes", three_uses)
  expect listed_spellings(tab) == ["ᎠᏔ"] and approved(tab) == ["ᎠᏔ", "ᎠᏔ", "ᎠᏔ"]
}

fn open_with_wood_in_a_phrase() -> BrowserTab {
  tab = open_with("ata agiha = I have some wood")
  approve(tab, "ata", "ᎠᏓ")
  tab
}

test "a phrase's English counts, even after the same spelling is approved for other English" {
  tab = open_with_wood_in_a_phrase()
  start_lesson(tab, "Mara", "ata = girl")
  if each(false, true) {
    approve(tab, "ata", "ᎠᏓ")
    expect tab.count(css("dialog")) == 0
  }

  approve(tab, "ata", "ᎠᏔ")
  expect tab.has_text(css(question), "She approved ᎠᏓ for “I have some wood”.")
}

test "a correction for the same English asks nothing" {
  tab = open_with_wood_in_a_phrase()
  tab.type("Notes", each("ata agiha = I have some wood", "Ata agiha = i have some wood"))
  approve(tab, "ᎠᏓ", "ᎠᏔ")
  expect tab.count(css("dialog")) == 0 and listed_spellings(tab) == ["ᎠᏔ"]
}

test "a spelling that she approved for two meanings isn't corrected for both unasked" {
  tab = open_with("ata")
  approve(tab, "ata", "ᎠᏓ")
  tab.type("Notes", "ata = girl")
  approve(tab, "ata", "ᎠᏓ")
  approve(tab, "ata", "ᎠᏔ")
  expect tab.has_text(css(question), "She approved ᎠᏓ for the word with no English.")
  choose(tab, "Cancel")
  tab.click("Cancel")

  tab.type("Notes", "ata")
  approve(tab, "ata", "ᎠᏔ")
  expect tab.has_text(css(question), "She approved ᎠᏓ for “girl”.")
  choose(tab, "Keep both")
  tab.type("Notes", "ata\nata = girl")
  expect approved(tab) == ["ᎠᏔ", "ᎠᏓ"] and tab.count(css(".doubt")) == 0
}

test "a spelling that's given in another tab while the question is open is shown before it goes" {
  first = ask_to_replace_wood()
  second = open_tab("/")
  second.type("Notes", "ata = wood")
  approve(second, "ata", "ᎠᏕ")
  choose(first, "Correct it everywhere")
  expect first.has_text(css(question), "She approved ᎠᏕ for “wood”.") and approved(second) == ["ᎠᏕ"]

  choose(first, "Correct it everywhere")
  expect first.count(css("dialog")) == 0 and approved(second) == ["ᎠᏔ"]
}

test "the sheet asks too, if it hasn't heard of her answer in another tab" {
  tab = open_with("ata = wood")
  unanswered = tab.stored(:unsent, "notebook")
  approve(tab, "ata", "ᎠᏓ")
  answered = tab.stored(:unsent, "notebook")
  tab.store(:unsent, "notebook", unanswered)
  tab.type("Notes", "ata = girl")
  tab.click("Elder's sheet")
  tab.store(:unsent, "notebook", answered, is_heard: false)
  tab.click("Approve ᎠᏔ for ata")
  expect tab.has_text(css(question), "She approved ᎠᏓ for “wood”.")
}
