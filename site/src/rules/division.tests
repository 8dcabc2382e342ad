import ./chart { Chart }
import ./mappings { Habit, Mapping, read_mapping }

const usual = Chart().index()

fn spellings(word: Str, habits: [Mapping] = []) -> List<Text> {
  divide(mappings.apply(habits, word), usual).map(division => division.spelling())
}

test "everyday words have their dictionary spellings" {
  expect spellings("osiyo") == ["ᎣᏏᏲ"] and spellings("tsalagi") == ["ᏣᎳᎩ"]
  expect spellings("osda") == ["ᎣᏍᏓ"] and spellings("donadagohvi") == ["ᏙᎾᏓᎪᎲᎢ"]
  expect spellings("tsisgwa") == ["ᏥᏍᏆ"] and spellings("soquili") == ["ᏐᏈᎵ"]
}

test "a word can divide in two ways, unless the writer showed which" {
  expect spellings("nahna") == ["ᎾᎿ", "ᏀᎾ"]
  expect spellings("na-hna") == ["ᎾᎿ"] and spellings("nah'na") == ["ᏀᎾ"]
}

test "a vowel goes with the consonant before it" {
  expect spellings("sa") == ["Ꮜ"] and spellings("nahi") == ["ᎾᎯ"]
  expect spellings("s-a") == ["ᏍᎠ"]
}

test "an unsure letter gives each spelling once" {
  expect spellings("ata", Habit.t_and_k.mappings()) == ["ᎠᏔ", "ᎠᏓ"]
  expect spellings("tuya", Habit.t_and_k.mappings()) == ["ᏚᏯ"]
}

test "a word has no spelling if any letter is left over" {
  expect spellings(each("daksi", "jalagi", "amat", "t-a", "", "-")).is_empty()
  expect spellings("h", [read_mapping("h", "nothing")]).is_empty()
}

test "a word with a billion spellings is still quick, and so is a wall of letters" {
  expect spellings("ta".repeat(30), Habit.t_and_k.mappings()).size == most_kept
  expect spellings("ta".repeat(50_000)).is_empty()
}

test "the one spelling isn't crowded out by many attempts that fail at the end" {
  // The first sound leaves a "q" that nothing finishes.
  unsure = [read_mapping("x", "daq, taq, gaq, kaq, laq, maq, naq, saq, waq, yaq, ha")]
  expect spellings("xla", unsure) == ["ᎭᎳ"]
}

test "a character that may or may not have taken its vowel is followed up both ways" {
  var edited = Chart()
  edited.set_sounds(chart.character("Ꮅ") else panic("it's there"), ["li", "l"])
  found = divide(mappings.apply([read_mapping("x", "l or li")], "xa"), edited.index())
  expect found.map(division => division.spelling()) == ["Ꮃ", "ᎵᎠ"]
}

test "an outline shows where a word is stuck" {
  shown = outline(mappings.apply([], "sv-gtasa"), usual).map(it => "{it.sound}{it.glyph}")
  expect shown == ["svᏒ", "g", "taᏔ", "saᏌ"]
}

// The model tries every choice of sounds, and then every character at every place.
fn model_spellings(pieces: [Piece], edited: Chart) -> Set<Text> {
  var readings: List<Text> = [""]
  for piece in pieces {
    readings = readings.flat_map(start => piece.sounds.map(sound => "{start}{sound}"))
  }

  Set.of(readings.flat_map(it => model_divisions(it, edited)).filter(it => not it.is_empty()))
}

fn model_divisions(reading: Str, edited: Chart) -> List<Text> {
  if reading.is_empty() { return [""] }
  if reading.strip_prefix("-") is some(rest) { return model_divisions(rest, edited) }

  var found = List<Text>()
  for character in chart.characters {
    for sound in edited.sounds_of(character) {
      rest = reading.strip_prefix(sound) else continue
      if not "aeiouv".has(sound[sound.size - 1]) and "aeiouv".has(rest.get(0) else ' ') { continue }
      for ending in model_divisions(rest, edited) { found.push("{character.glyph}{ending}") }
    }
  }

  found
}

table Chunk | sounds: Str {
  a         | "a"
  i         | "i"
  s         | "s"
  na        | "na"
  hna       | "hna"
  la        | "la"
  hyphen    | "-"
  maybe_h   | "h,"
  t_or_d    | "t,d"
  ta_or_da  | "ta,da"
  any_of    | "ga,ka,s,tla"
}

test "the search agrees with trying everything" (chunks: List<Chunk>, is_edited: Bool) {
  set_time_limit(2m)
  var edited = Chart()
  if is_edited {
    edited.set_sounds(chart.character("Ꮅ") else panic("it's there"), ["li", "l", "la"])
  }

  pieces = chunks[..min(chunks.size, 7)].map(chunk => Piece {
    written: chunk.name,
    sounds: chunk.sounds.split_text(",").map(sound => Text(sound)),
  })

  expected = model_spellings(pieces, edited)
  found = divide(pieces, edited.index()).map(division => division.spelling())
  expect found.size == min(expected.size, most_kept) and Set.of(found).size == found.size
  expect found.all(spelling => expected.has(spelling))
}
