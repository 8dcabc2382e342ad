// How a backup's mappings or chart differ from those here. Another order is no difference.
import ./chart { Character, Chart }
import ./mappings { Mapping }
import ./texts

// Each side's own words for one mapping, or for one character of the chart.
pub data Difference { ours: Text, theirs: Text }

// The two sets are chosen between whole. `writer_id` is the backup's, and none for the chart.
pub data Differences { writer_id: Int?, all: List<Difference> }

pub fn of_mappings(writer_id: Int, ours: [Mapping], theirs: [Mapping]) -> Differences? {
  unmatched = without_likes(ours, theirs) + without_likes(theirs, ours)
  all = texts.distinct(unmatched.map(it => it.written)).sorted().map(written => {
    Difference { ours: describe_mapping(ours, written), theirs: describe_mapping(theirs, written) }
  })

  if all.is_empty() { none } else { Differences { writer_id, all } }
}

fn without_likes(own: [Mapping], others: [Mapping]) -> List<Mapping> {
  own.filter(
    mapping => not others.any(it => it.written == mapping.written and it.sounds_like(mapping))
  )
}

fn describe_mapping(all: [Mapping], written: Str) -> Text {
  found = all.filter(it => it.written == written)
  if found.is_empty() { return "no mapping for {written}" }
  found.map(it => it.describe()).join(", ")
}

pub fn of_charts(ours: Chart, theirs: Chart) -> Differences? {
  all = chart.characters.filter_map(character => {
    (own, other) = (describe_character(ours, character), describe_character(theirs, character))
    if own == other { none } else { Difference { ours: own, theirs: other } }
  })

  if all.is_empty() { none } else { Differences { writer_id: none, all } }
}

fn describe_character(syllable_chart: Chart, character: Character) -> Text {
  sounds = texts.distinct(syllable_chart.sounds_of(character)).sorted()
  "{character.glyph} is {if sounds.is_empty() { "not used" } else { sounds.join(" or ") }}"
}
