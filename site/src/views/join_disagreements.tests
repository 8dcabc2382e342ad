import test_tabs { BrowserTab, css, open_tab }
import ./backup_steps { backup_of, counts, has_nothing_to_join, offer_to_join }
import ./steps {
  add_mapping, approve_on, approved, open_with, rename_writer, spelled, syllabary_line, withdraw,
  word_list,
}

with test_tabs

fn choose(tab: BrowserTab, side: Str, within: Str = "main") {
  tab.click(css("{within} .{side} input"))
}

fn options(tab: BrowserTab, side: Str) -> List<Text> { tab.texts(css(".{side} .offered > *")) }

// Here, "ata = wood" has ᎠᏓ from the 5th. The other notebook has ᎠᏔ, from the 7th.
fn disagreeing(line: Str, is_kept: Bool = false) -> (BrowserTab, BrowserTab) {
  (here, other) = (open_with("ata = wood"), open_with(line, "laptop"))
  approve_on(here, 5, "wood", "ᎠᏓ")
  approve_on(other, 7, line.first_chars(3), "ᎠᏔ", is_kept)
  other.type("Notes", "ata = wood")
  rename_writer(other, "mara")
  (here, other)
}

const wood_row = "ᎠᏓ | a-da | ata | wood | Mara | 2027-01-05"

test "two spellings for one English need a choice, and only the chosen one stays" {
  set_time_limit(2m)
  is_kept = each(false, true)
  (here, other) = disagreeing("Ata = Wood", is_kept)
  offer_to_join(here, backup_of(other))
  expect counts(here)
    == "Disagreements: 1, New writers: 0, New lessons: 0, New answers: 0, Changed answers: 0"
  expect here.texts(css("legend"))
    == ["Mara's “ata”, {if is_kept { "just for “wood”" } else { "for any meaning" }}"]
  expect options(here, "ours")
    == ["This notebook's", "ᎠᏓ", "For “wood”, and any other meaning", "Approved 2027-01-05"]
  english = if is_kept { "For only “Wood”" } else { "For “Wood”, and any other meaning" }
  expect options(here, "theirs") == ["The backup's", "ᎠᏔ", english, "Approved 2027-01-07"]
  expect options(here, "both").is_empty() and here.count(css("input:checked")) == 0
  expect here.is_disabled("Join")

  side = each("ours", "theirs")
  choose(here, side)
  here.click("Join")
  expect word_list(here)
    == if side == "ours" { wood_row } else { "ᎠᏔ | a-ta | Ata | Wood | Mara | 2027-01-07" }
}

test "spellings for different English can both be kept, and then the other notebook agrees" {
  set_time_limit(2m)
  (here, other) = disagreeing("ata = girl")
  backup = backup_of(other)
  offer_to_join(here, backup)
  expect options(here, "both") == ["Keep both", "ᎠᏔ will be only for “girl”."]
  choose(here, "both")
  here.click("Join")
  expect has_nothing_to_join(here, backup)

  offer_to_join(other, backup_of(here))
  expect counts(other)
    == "Disagreements: 0, New writers: 0, New lessons: 0, New answers: 1, Changed answers: 1"
  other.click("Join")
  expect word_list(here) == "{wood_row} | ᎠᏔ | a-ta | ata | girl | Mara | 2027-01-07"
  expect word_list(other) == word_list(here).replace("Mara", "mara")
  for tab in [here, other] {
    expect spelled(tab, "ata = wood\nata = firewood\nata = girl") == "ᎠᏓ ᎠᏓ ᎠᏔ"
  }
}

test "a disagreement says if the backup's spelling was withdrawn here" {
  tab = open_with("ata = wood")
  approve_on(tab, 5, "ata", "ᎠᏔ")
  backup = backup_of(tab)
  tab.click("Lesson")
  withdraw(tab, "ata")
  approve_on(tab, 7, "ata", "ᎠᏓ")
  offer_to_join(tab, backup)
  expect options(tab, "theirs").last() == "She withdrew this spelling here."
}

test "the mappings and the chart are each chosen whole, and her spelling outlasts either" {
  (here, other) = (open_with("taqua"), open_with("taqua", "laptop"))
  approve_on(here, 5, "taqua", "ᏓᏆ")
  add_mapping(other, "t", "d or t")
  expect has_nothing_to_join(here, backup_of(other))

  add_mapping(other, "x", "s")
  other.click("Remove the mapping for t")
  other.click("Chart")
  other.click("Edit Ꮭ tla")
  other.type("Sounds", "tla, hla")
  other.click("Save")
  offer_to_join(here, backup_of(other))
  expect here.is_visible("Disagreements: 2")
  expect here.texts(css("legend")) == ["The syllable chart", "Mara's mappings"]
  expect here.texts(css(".ours .difference")) == ["Ꮭ is tla", "t → t or d", "no mapping for x"]
  expect here.texts(css(".theirs .difference")) == ["Ꮭ is hla or tla", "no mapping for t", "x → s"]

  (chart, mappings) = each(("ours", "theirs"), ("theirs", "ours"))
  choose(here, chart, "#chart")
  here.click("1 choice to make")
  expect here.is_disabled("Join") and here.is_focused(css("#mappings-1"))
  choose(here, mappings, "#mappings-1")
  here.click("Join")
  expect spelled(here, "ata xa hla taqua")
    == if chart == "ours" { "ᎠᏔ Ꮜ [?] ᏓᏆ" } else { "[?] [?] Ꮭ ᏓᏆ" }
  expect approved(here) == ["ᏓᏆ"]
}

// The backup has ᎠᏔ for "ata = wood", and ᏒᎦᏔ for "svgta = apple".
fn previewing() -> BrowserTab {
  notes = "ata = wood\nsvgta = apple"
  (here, other) = (open_with(notes), open_with(notes, "laptop"))
  approve_on(other, 7, "ata", "ᎠᏔ")
  approve_on(other, 7, "svgta", "ᏒᎦᏔ")
  offer_to_join(here, backup_of(other))
  expect here.is_visible("New answers: 2")
  here
}

const afresh =
  "This notebook changed in another tab, so nothing was joined. Here is the preview afresh."

test "an answer from another tab isn't replaced, and the preview is shown afresh" {
  set_time_limit(2m)
  here = previewing()
  here.click("Add ᏒᎦᏔ for Mara's svgta")
  second = open_tab("/")
  approve_on(second, 5, "ata", "ᎠᏓ")
  here.click("Join")
  expect here.is_visible(afresh)
    and here.is_visible("Disagreements: 1")
    and here.is_disabled("Join")
  expect here.is_visible("New answers: 0 of 1 ticked") and syllabary_line(second) == ["ᎠᏓ", "[?]"]

  // A choice is only for the spellings that it was made between.
  choose(here, "theirs")
  approve_on(second, 6, "ata", "ᎠᏕ")
  here.click("Join")
  expect options(here, "ours")[1] == "ᎠᏕ" and here.count(css("fieldset :checked")) == 0
  expect syllabary_line(second) == ["ᎠᏕ", "[?]"]

  choose(here, "theirs")
  second.type("Title", "Still here")
  here.click("Join")
  expect syllabary_line(second) == ["ᎠᏔ", "[?]"] and second.value("Title") == "Still here"
}

test "the preview is shown afresh even if this tab hadn't heard of the change" {
  here = previewing()
  before = here.stored(:unsent, "notebook")
  approve_on(open_tab("/"), 5, "ata", "ᎠᏓ")
  answered = here.stored(:unsent, "notebook")
  here.store(:unsent, "notebook", before)
  here.store(:unsent, "notebook", answered, is_heard: false)
  here.click("Join")
  expect here.is_visible("Disagreements: 1") and here.stored(:unsent, "notebook") == answered
}

test "a spelling that another tab withdraws meanwhile doesn't come" {
  here = previewing()
  second = open_tab("/")
  approve_on(second, 5, "ata", "ᎠᏔ")
  withdraw(second, "ata")
  here.click("Join")
  expect here.is_visible(afresh) and here.is_visible("She withdrew this spelling here.")
  here.click("Join")
  expect syllabary_line(second) == ["[?]", "ᏒᎦᏔ"]
}

test "a join that can't be saved says so" {
  here = previewing()
  is_full = each(false, true)
  here.set_storage_full(is_full)
  here.click("Join")
  expect here.is_visible("The backup is joined.") != is_full
  expect here.has_text(css("main"), "couldn't save your latest changes") == is_full
}

test "the preview fits a phone, with its buttons in reach" {
  set_time_limit(2m)
  long = "ga".repeat(40)
  (here, other) = (
    open_with("ata = wood\nama = water"),
    open_with("ata = {long}\nama = salt\n{long} = {long}", "laptop"),
  )
  approve_on(here, 5, "wood", "ᎠᏓ")
  approve_on(here, 5, "ama", "ᎠᎹ")
  approve_on(other, 7, "ata", "ᎠᏔ")
  approve_on(other, 7, "ama", "ᎠᎹ")
  approve_on(other, 7, "Ꭶ".repeat(40), "Ꭶ".repeat(40))
  other.type("Title", long)
  add_mapping(other, "x", "s")
  offer_to_join(here, backup_of(other))
  here.resize(360, 740)
  expect not here.overflows_horizontally(css("html"))
  choose(here, "both")
  choose(here, "ours", "#mappings-1")
  here.click("Join")
  expect here.has_text(css("main"), "3 lessons and 4 approved words")
}
