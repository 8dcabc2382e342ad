// Unicode's names for the characters from U+13A0 on, in order.
const unicode_names = """
  a e i o u v ga ka ge gi go gu gv ha he hi ho hu hv la le li lo lu lv ma me mi mo mu na hna nah
  ne ni no nu nv qua que qui quo quu quv sa s se si so su sv da ta de te di ti do du dv dla tla
  tle tli tlo tlu tlv tsa tse tsi tso tsu tsv wa we wi wo wu wv ya ye yi yo yu yv mv
  """

test "the chart has each character once, under the name that Unicode gives it" {
  names = unicode_names.words().list()
  expect characters.size == 86 and names.size == 86
  for offset, name in names {
    glyph = "{Char.of(u32(0x13a0 + offset)) else panic("that's a character")}"
    expect character(glyph)?.usual_sounds.first() == name
  }
}

test "a character is in its vowel's column" {
  for row in rows {
    expect row.size == 6
    for column, vowel in ["a", "e", "i", "o", "u", "v"] {
      expect row[column].characters[0].usual_sounds.all(sound => sound.ends_with(vowel))
    }
  }
}

test "no sound of the usual chart has two characters" {
  index = Chart().index()
  expect characters.all(it => it.usual_sounds.all(sound => index.glyphs_for(sound) == [it.glyph]))
}

test "a change is looked up, and is forgotten once it's changed back" {
  tla = character("Ꮭ") else panic("that's in the chart")
  var chart = Chart()
  chart.set_sounds(tla, ["hla", "la"])
  expect chart.is_changed(tla) and chart.index().glyphs_for("la") == ["Ꮃ", "Ꮭ"]
  expect chart.index().glyphs_for("tla").is_empty() and chart.index().begins_a_sound("hl")

  chart.set_sounds(tla, ["tla"])
  expect chart == Chart()
}

expect names_of("Ꮭ ᏣᎳᎩ") == "tla tsa-la-gi"
