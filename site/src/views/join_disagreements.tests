import test_tabs { BrowserTab, css, open_tab }
import ./join_steps {
  approve_on, backup_of, computer, counts, has_nothing_to_join, offer, spelled, word_list,
}
import ./steps { pick }

with test_tabs

fn choose(tab: BrowserTab, side: Str, within: Str = "main") {
  tab.click(css("{within} .{side} input"))
}

fn options(tab: BrowserTab, side: Str) -> List<Text> { tab.texts(css(".{side} .offered > *")) }

// Here, "ata = wood" has ᎠᏓ from the 5th. The other notebook has ᎠᏔ, from the 7th.
fn disagreeing(line: Str, is_kept: Bool = false) -> (BrowserTab, BrowserTab) {
  (here, other) = (computer("desk", "ata = wood"), computer("laptop", line))
  approve_on(here, 5, "wood", "ᎠᏓ")
  approve_on(other, 7, line.first_chars(3), "ᎠᏔ", is_kept)
  other.type("Notes", "ata = wood")
  other.click("Writers")
  other.click("Rename")
  other.type("Name", "mara")
  other.click("Save")
  (here, other)
}

const wood_row = "ᎠᏓ | a-da | ata | wood | Mara | 2027-01-05"

test "two spellings for one English need a choice, and only the chosen one stays" {
  set_time_limit(2m)
  is_kept = each(false, true)
  (here, other) = disagreeing("Ata = Wood", is_kept)
  offer(here, backup_of(other))
  expect counts(here)
    == "Disagreements: 1, New writers: 0, New lessons: 0, New answers: 0, Changed answers: 0"
  expect here.texts(css("legend"))
    == ["Mara's “ata”, {if is_kept { "just for “wood”" } else { "for any meaning" }}"]
  expect options(here, "ours")
    == ["This notebook's", "ᎠᏓ", "For “wood”, and any other meaning", "Approved 2027-01-05"]
  english = if is_kept { "For only “Wood”" } else { "For “Wood”, and any other meaning" }
  expect options(here, "theirs") == ["The backup's", "ᎠᏔ", english, "Approved 2027-01-07"]
  expect options(here, "both").is_empty() and here.count(css("input:checked")) == 0
  expect here.is_disabled("Join")

  side = each("ours", "theirs")
  choose(here, side)
  here.click("Join")
  expect word_list(here)
    == if side == "ours" { wood_row } else { "ᎠᏔ | a-ta | Ata | Wood | Mara | 2027-01-07" }
}

test "spellings for different English can both be kept, and then the other notebook agrees" {
  (here, other) = disagreeing("ata = girl")
  backup = backup_of(other)
  offer(here, backup)
  expect options(here, "both") == ["Keep both", "ᎠᏔ will be only for “girl”."]
  choose(here, "both")
  here.click("Join")
  expect has_nothing_to_join(here, backup)

  offer(other, backup_of(here))
  expect counts(other)
    == "Disagreements: 0, New writers: 0, New lessons: 0, New answers: 1, Changed answers: 1"
  other.click("Join")
  expect word_list(here) == "{wood_row} | ᎠᏔ | a-ta | ata | girl | Mara | 2027-01-07"
  expect word_list(other) == word_list(here).replace("Mara", "mara")
  for tab in [here, other] {
    expect spelled(tab, "ata = wood\nata = firewood\nata = girl") == "ᎠᏓ ᎠᏓ ᎠᏔ"
  }
}

test "a disagreement says if the backup's spelling was withdrawn here" {
  tab = computer("desk", "ata = wood")
  approve_on(tab, 5, "ata", "ᎠᏔ")
  backup = backup_of(tab)
  tab.click("Lesson")
  pick(tab, "ata")
  tab.click("Withdraw her answer")
  tab.click("Withdraw")
  approve_on(tab, 7, "ata", "ᎠᏓ")
  offer(tab, backup)
  expect options(tab, "theirs").last() == "She withdrew this spelling here."
}

fn map_letters(tab: BrowserTab, written: Str, sounds: Str) {
  tab.click("Writers")
  tab.type("They write", written)
  tab.type("It stands for", sounds)
  tab.click("Add")
}

test "the mappings and the chart are each chosen whole, and her spelling outlasts either" {
  (here, other) = (computer("desk", "taqua"), computer("laptop", "taqua"))
  approve_on(here, 5, "taqua", "ᏓᏆ")
  map_letters(other, "t", "d or t")
  expect has_nothing_to_join(here, backup_of(other))

  map_letters(other, "x", "s")
  other.click("Remove the mapping for t")
  other.click("Chart")
  other.click("Edit Ꮭ tla")
  other.type("Sounds", "tla, hla")
  other.click("Save")
  offer(here, backup_of(other))
  expect here.is_visible("Disagreements: 2")
  expect here.texts(css("legend")) == ["The syllable chart", "Mara's mappings"]
  expect here.texts(css(".ours .difference")) == ["Ꮭ is tla", "t → t or d", "no mapping for x"]
  expect here.texts(css(".theirs .difference")) == ["Ꮭ is hla or tla", "no mapping for t", "x → s"]

  (chart, mappings) = each(("ours", "theirs"), ("theirs", "ours"))
  choose(here, chart, "#chart")
  here.click("1 choice to make")
  expect here.is_disabled("Join") and here.is_focused(css("#mappings-1"))
  choose(here, mappings, "#mappings-1")
  here.click("Join")
  expect spelled(here, "ata xa hla taqua")
    == if chart == "ours" { "ᎠᏔ Ꮜ [?] ᏓᏆ" } else { "[?] [?] Ꮭ ᏓᏆ" }
  expect here.texts(css(".word.approved .syllabary")) == ["ᏓᏆ"]
}
