// The syllable chart, which says what sounds each character stands for.
import json { Json }
import ./proofs/chars

// The usual chart, with a row for each consonant and a column for each vowel. Where the syllabary
// doesn't tell two sounds apart, as with "do" and "to", the character has both.
const usual_chart = """
  Ꭰ a | Ꭱ e | Ꭲ i | Ꭳ o | Ꭴ u | Ꭵ v
  Ꭶ ga, Ꭷ ka | Ꭸ ge ke | Ꭹ gi ki | Ꭺ go ko | Ꭻ gu ku | Ꭼ gv kv
  Ꭽ ha | Ꭾ he | Ꭿ hi | Ꮀ ho | Ꮁ hu | Ꮂ hv
  Ꮃ la | Ꮄ le | Ꮅ li | Ꮆ lo | Ꮇ lu | Ꮈ lv
  Ꮉ ma | Ꮊ me | Ꮋ mi | Ꮌ mo | Ꮍ mu | Ᏽ mv
  Ꮎ na, Ꮏ hna, Ꮐ nah | Ꮑ ne | Ꮒ ni | Ꮓ no | Ꮔ nu | Ꮕ nv
  Ꮖ qua gwa kwa | Ꮗ que gwe kwe | Ꮘ qui gwi kwi | Ꮙ quo gwo kwo | Ꮚ quu gwu kwu | Ꮛ quv gwv kwv
  Ꮜ sa, Ꮝ s | Ꮞ se | Ꮟ si | Ꮠ so | Ꮡ su | Ꮢ sv
  Ꮣ da, Ꮤ ta | Ꮥ de, Ꮦ te | Ꮧ di, Ꮨ ti | Ꮩ do to | Ꮪ du tu | Ꮫ dv tv
  Ꮬ dla, Ꮭ tla | Ꮮ tle dle | Ꮯ tli dli | Ꮰ tlo dlo | Ꮱ tlu dlu | Ꮲ tlv dlv
  Ꮳ tsa | Ꮴ tse | Ꮵ tsi | Ꮶ tso | Ꮷ tsu | Ꮸ tsv
  Ꮹ wa | Ꮺ we | Ꮻ wi | Ꮼ wo | Ꮽ wu | Ꮾ wv
  Ꮿ ya | Ᏸ ye | Ᏹ yi | Ᏺ yo | Ᏻ yu | Ᏼ yv
  """

pub data Character { key glyph: Text, usual_sounds: List<Text> }

// A few cells of the chart hold more than one character.
pub data Cell { characters: List<Character> }

pub const rows: List<List<Cell>> =
  usual_chart.lines().map(row => row.split_text("|").map(read_cell))

pub const characters: List<Character> = rows.flat_map(row => row.flat_map(cell => cell.characters))

fn read_cell(text: Str) -> Cell {
  Cell {
    characters: text.split_text(",").map(entry => {
      words = entry.words().list().map(word => Text(word))
      Character { glyph: words[0], usual_sounds: words[1..].list() }
    }),
  }
}

// Only the differences from the usual chart are kept, by character.
pub type Chart { changes: Map<Text, List<Text>> = Map() }
pub Chart is Json

pub fn Chart.new() -> Chart { Chart {} }

pub fn Chart.sounds_of(self, character: Character) -> List<Text> {
  @changes.get(character.glyph) else character.usual_sounds
}

pub fn Chart.is_changed(self, character: Character) -> Bool { @changes.has(character.glyph) }

pub fn Chart.change_count(self) -> Int { @changes.size }

// A character that's given no sounds is never suggested.
pub fn Chart.set_sounds(edit self, character: Character, take sounds: List<Text>) {
  if sounds == character.usual_sounds {
    @changes.swap_remove(character.glyph)
  } else {
    @changes[character.glyph] = sounds
  }
}

// Whether the chart writes this sound with this character.
pub spec fn Chart.gives(self, sound: [Char], glyph: [u8]) -> Bool {
  any character in characters { character.glyph == glyph and @reads(character, sound) }
}

// A character that's already in the syllabary stands for itself.
spec fn Chart.reads(self, character: Character, sound: [Char]) -> Bool {
  sounds = @changes.get(character.glyph) else character.usual_sounds
  character.glyph.char_list() == sound or sounds.any(it => it.char_list() == sound)
}

// The chart turned round, for looking up by sound.
pub type SoundIndex { glyphs: Map<Text, List<Text>> = Map(), beginnings: Set<Text> = Set() }
  // The search drops letters that begin no sound, so no beginning may be missing.
  claim every sound, _ in @glyphs { has_beginnings(@beginnings, sound.char_list()) }
  claim every beginning in @beginnings { has_beginnings(@beginnings, beginning.char_list()) }

spec fn has_beginnings(beginnings: Set<Text>, sound: [Char]) -> Bool {
  every count in 1..sound.size {
    any it in beginnings { it.char_list() == sound[..count] }
  }
}

pub spec fn SoundIndex.gives(self, sound: [Char], glyph: [u8]) -> Bool {
  any written, glyphs in @glyphs {
    written.char_list() == sound and glyphs.any(it => it == glyph)
  }
}

pub spec fn SoundIndex.begins(self, letters: [Char]) -> Bool {
  any beginning in @beginnings { beginning.char_list() == letters }
}

// Any sound and character, of any length.
pub spec data Pairing { sound: List<Char>, glyph: List<u8> }

pub spec fn SoundIndex.is_of(self, chart: Chart) -> Bool {
  every it: Pairing {
    @gives(it.sound, it.glyph) == chart.gives(it.sound, it.glyph)
  }
}

pub fn Chart.index(self) -> SoundIndex {
  claim result.is_of(self)

  var index = SoundIndex {}
  for at, character in characters {
    invariant every it: Pairing {
      index.gives(it.sound, it.glyph)
        == any done in characters[..at] { done.glyph == it.glyph and @reads(done, it.sound) }
    }

    index.add_all(@sounds_of(character), character.glyph)
    index.add(character.glyph, character.glyph)
  }

  index
}

fn SoundIndex.add_all(edit self, sounds: [Text], glyph: Str) {
  claim every it: Pairing {
    @gives(it.sound, it.glyph)
      == ((old self).gives(it.sound, it.glyph)
        or (it.glyph == glyph and sounds.any(sound => sound.char_list() == it.sound)))
  }

  for sound in sounds { @add(sound, glyph) }
}

fn SoundIndex.add(edit self, sound: Str, glyph: Str) {
  claim every it: Pairing {
    @gives(it.sound, it.glyph)
      == ((old self).gives(it.sound, it.glyph)
        or (it.glyph == glyph and it.sound == sound.char_list()))
  }

  add_beginnings(edit @beginnings, sound.char_list())
  @glyphs.get_or_insert(sound, []).push(glyph)
}

fn add_beginnings(edit beginnings: Set<Text>, sound: [Char]) {
  claim every it in old beginnings { beginnings.has(it) }
  claim has_beginnings(beginnings, sound)
  claim every it in beginnings {
    (old beginnings).has(it) or has_beginnings(beginnings, it.char_list())
  }

  for count in 1..sound.size {
    invariant has_beginnings(beginnings, sound[..min(count, sound.size)])
    invariant every it in beginnings {
      (old beginnings).has(it) or has_beginnings(beginnings, it.char_list())
    }

    beginnings.add(Text.from_chars(sound[..count]))
  }
}

// Letters that one more would make into a sound, or into its beginning, are a beginning too.
pub proof fn beginnings_are_known(index: SoundIndex, letters: [Char], last: Char, glyph: [u8]) {
  require index.gives(letters + [last], glyph) or index.begins(letters + [last])

  claim letters.is_empty() or index.begins(letters)
}

pub fn SoundIndex.glyphs_for(self, sound: Str) -> List<Text> {
  claim every glyph in result { @gives(sound.char_list(), glyph) }
  claim every it: Pairing {
    if it.sound == sound.char_list() and @gives(it.sound, it.glyph) {
      result.any(glyph => glyph == it.glyph)
    }
  }

  prove every written, _ in @glyphs {
    if written.char_list() == sound.char_list() { written == sound }
  } by {
    chars.same_text(written, sound)
  }

  @glyphs.get(sound) else []
}

// Whether more letters could make these into a sound of the chart.
pub fn SoundIndex.begins_a_sound(self, letters: Str) -> Bool {
  claim result == @begins(letters.char_list())

  prove every it in @beginnings {
    if it.char_list() == letters.char_list() { it == letters }
  } by {
    chars.same_text(it, letters)
  }

  @beginnings.has(letters)
}

pub fn character(glyph: Str) -> Character? { characters.first_where(it => it.glyph == glyph) }

// The usual names of a spelling's characters, as in "tsa-la-gi", for those still learning them.
pub fn names_of(spelling: Str) -> Text {
  words = spelling.words().list()
  words.map(word => word.char_list().filter_map(c => name_of("{c}")).join("-")).join(" ")
}

fn name_of(glyph: Str) -> Text? { (try character(glyph)).usual_sounds[0] }
