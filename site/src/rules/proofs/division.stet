// Proves that the search in division.stet finds the possible spellings.
//
// An attempt is at a `Point`. `reaches` says which points a word's letters lead to, in terms of
// `spells`, and `tracks` says that the attempts are at those points, or crowd out any that they
// miss.
part of division

spec data Point { spelling: List<u8>, pending: List<Char>, ends_in_consonant: Bool }

spec fn point(attempt: Attempt) -> Point {
  Point {
    spelling: attempt.division.glyphs(),
    pending: attempt.pending.char_list(),
    ends_in_consonant: attempt.ends_in_consonant,
  }
}

spec fn reaches(word: [Char], to: Point, index: SoundIndex) -> Bool {
  opaque
  start = word.size - to.pending.size
  if to.pending.is_empty() {
    spells(to.spelling, word, index)
      and to.ends_in_consonant == letters.is_consonant(word.last() else ' ')
  } else {
    can_be_a_syllable(word, start)
      and word[start..] == to.pending
      and spells(to.spelling, word[..start], index)
      and index.begins(to.pending)
      and not to.ends_in_consonant
  }
}

// Where one letter can lead from a point.
spec fn steps(from: Point, letter: Char, to: Point, index: SoundIndex) -> Bool {
  sound = from.pending + [letter]
  if letters.is_break(letter) {
    from.pending.is_empty() and to == Point { ..from, ends_in_consonant: false }
  } else if from.ends_in_consonant and letters.is_vowel(letter) {
    false
  } else if to.pending.is_empty() {
    to.spelling.starts_with(from.spelling)
      and index.gives(sound, to.spelling[from.spelling.size..])
      and to.ends_in_consonant == letters.is_consonant(letter)
  } else {
    index.begins(sound)
      and to == Point { spelling: from.spelling, pending: sound, ends_in_consonant: false }
  }
}

spec fn is_at(attempts: [Attempt], place: Point) -> Bool {
  any it in attempts { point(it) == place }
}

// Two points that will go on in the same ways, and end as two different spellings.
spec fn are_rivals(a: Point, b: Point, like: Point) -> Bool {
  a == Point { ..like, spelling: a.spelling }
    and b == Point { ..like, spelling: b.spelling }
    and a.spelling != b.spelling
    and not a.spelling.is_empty()
    and not b.spelling.is_empty()
}

spec fn is_crowded(attempts: [Attempt], place: Point) -> Bool {
  any a in attempts {
    any b in attempts { are_rivals(point(a), point(b), place) }
  }
}

spec fn covers(attempts: [Attempt], place: Point) -> Bool {
  is_at(attempts, place) or is_crowded(attempts, place)
}

spec fn tracks(attempts: [Attempt], words: [List<Char>], index: SoundIndex) -> Bool {
  opaque
  (every it in attempts {
    any word in words { reaches(word, point(it), index) }
  })
    and every word in words {
      every place: Point {
        if reaches(word, place, index) { covers(attempts, place) }
      }
    }
}

spec fn follows(earlier: [Attempt], letter: Char, later: [Attempt], index: SoundIndex) -> Bool {
  (every it in later {
    any from in earlier { steps(point(from), letter, point(it), index) }
  })
    and every from in earlier {
      every to: Point {
        if steps(point(from), letter, to, index) { is_at(later, to) }
      }
    }
}

spec fn followed_by(words: [List<Char>], sounds: [Text]) -> List<List<Char>> {
  sounds.flat_map(sound => words.map(word => word + sound.char_list()))
}

spec fn lists_spellings(spellings_at: Map<(Text, Bool), List<Text>>, kept: [Attempt]) -> Bool {
  (every it in kept {
    spellings_at.get((it.pending, it.ends_in_consonant)) is some(spellings)
      and spellings.any(spelling => spelling == it.division.glyphs())
  })
    and every place, spellings in spellings_at {
      spellings.all_distinct(spelling => spelling) and every spelling in spellings {
        any it in kept {
          (it.pending, it.ends_in_consonant) == place and it.division.glyphs() == spelling
        }
      }
    }
}

proof fn tracking_both(
  a: [Attempt],
  words_a: [List<Char>],
  b: [Attempt],
  words_b: [List<Char>],
  index: SoundIndex,
) {
  require tracks(a, words_a, index) and tracks(b, words_b, index)

  claim tracks(a + b, words_a + words_b, index)
}

proof fn pruning_keeps_track(
  attempts: [Attempt],
  kept: [Attempt],
  words: [List<Char>],
  index: SoundIndex,
) {
  require tracks(attempts, words, index)
  require every it in kept { attempts.has(it) }
  require every it in attempts { covers(kept, point(it)) }

  claim tracks(kept, words, index)

  prove every place: Point {
    if covers(attempts, place) { covers(kept, place) }
  }
}

proof fn a_step_reaches(word: [Char], from: Point, letter: Char, to: Point, index: SoundIndex) {
  require reaches(word, from, index) and steps(from, letter, to, index)

  claim reaches(word + [letter], to, index)

  longer = word + [letter]
  prove longer[..word.size] == word
}

// The point that the letters before the last one led to, if the last syllable began at `start`.
spec fn point_before(word: [Char], start: Int, spelling: [u8]) -> Point {
  require 0 <= start <= word.size

  Point {
    spelling,
    pending: word[start..],
    ends_in_consonant: start == word.size and letters.is_consonant(word.last() else ' '),
  }
}

proof fn a_point_has_a_step(word: [Char], letter: Char, to: Point, index: SoundIndex) {
  require reaches(word + [letter], to, index)

  claim any from: Point {
    reaches(word, from, index) and steps(from, letter, to, index)
  }

  longer = word + [letter]
  if letters.is_break(letter) {
    from = point_before(word, word.size, to.spelling)
    prove reaches(word, from, index) and steps(from, letter, to, index)
  } else if to.pending.is_empty() {
    prove every start in 0..longer.size {
      every cut in 0..=to.spelling.size {
        if can_be_a_syllable(longer, start)
            and index.gives(longer[start..], to.spelling[cut..])
            and spells(to.spelling[..cut], longer[..start], index) {
          any from: Point {
            reaches(word, from, index) and steps(from, letter, to, index)
          }
        }
      }
    } by {
      from = point_before(word, start, to.spelling[..cut])
      chart.beginnings_are_known(index, word[start..], letter, to.spelling[cut..])
      prove reaches(word, from, index)
    }
  } else {
    start = longer.size - to.pending.size
    from = point_before(word, start, to.spelling)
    prove reaches(word, from, index)
  }
}

// Whatever a step adds to one spelling, it can add to any other at the same point.
spec fn carried(other: Point, from: Point, to: Point) -> Point {
  Point {
    ..to,
    spelling: other.spelling + to.spelling[min(from.spelling.size, to.spelling.size)..],
  }
}

proof fn rivals_stay_rivals(
  a: Point,
  b: Point,
  from: Point,
  letter: Char,
  to: Point,
  index: SoundIndex,
) {
  require are_rivals(a, b, from) and steps(from, letter, to, index)

  claim steps(a, letter, carried(a, from, to), index)
    and steps(b, letter, carried(b, from, to), index)
  claim are_rivals(carried(a, from, to), carried(b, from, to), to)
}

proof fn a_step_stays_covered(
  earlier: [Attempt],
  from: Point,
  letter: Char,
  later: [Attempt],
  to: Point,
  index: SoundIndex,
) {
  require follows(earlier, letter, later, index)
  require covers(earlier, from) and steps(from, letter, to, index)

  claim covers(later, to)

  prove every a in earlier {
    every b in earlier {
      if are_rivals(point(a), point(b), from) { is_crowded(later, to) }
    }
  } by {
    rivals_stay_rivals(point(a), point(b), from, letter, to, index)
  }
}

proof fn a_letter_keeps_track(
  earlier: [Attempt],
  letter: Char,
  later: [Attempt],
  words: [List<Char>],
  longer: [List<Char>],
  index: SoundIndex,
) {
  require tracks(earlier, words, index) and follows(earlier, letter, later, index)
  require longer.size == words.size and every at, word in words { longer[at] == word + [letter] }

  claim tracks(later, longer, index)

  prove every at, word in words {
    every from in earlier {
      every it in later {
        if reaches(word, point(from), index) and steps(point(from), letter, point(it), index) {
          reaches(longer[at], point(it), index)
        }
      }
    }
  } by {
    a_step_reaches(word, point(from), letter, point(it), index)
  }

  prove every at, word in longer {
    every to: Point {
      if reaches(word, to, index) { covers(later, to) }
    }
  } by {
    a_point_has_a_step(words[at], letter, to, index)
    prove every from: Point {
      if reaches(words[at], from, index) and steps(from, letter, to, index) { covers(later, to) }
    } by {
      a_step_stays_covered(earlier, from, letter, later, to, index)
    }
  }
}

spec fn end_of(spelling: [u8]) -> Point {
  Point { spelling, pending: [], ends_in_consonant: false }
}

proof fn the_end_has_the_spellings(ended: [Attempt], pieces: [Piece], index: SoundIndex) {
  require tracks(ended, followed_by(readings(pieces), ["-"]), index) and ended.all_distinct(point)

  claim ended.all_distinct(it => it.division.glyphs())
  claim every it in ended {
    it.division.glyphs().is_empty() or is_possible(it.division.glyphs(), pieces, index)
  }

  claim every spelling: Text {
    if is_possible(spelling, pieces, index) { covers(ended, end_of(spelling)) }
  }

  words = readings(pieces)
  closed = followed_by(words, ["-"])
  prove "-".char_list() == ['-']
  prove every at, word in closed {
    every to: Point {
      reaches(word, to, index)
        == (to == end_of(to.spelling) and spells(to.spelling, words[at], index))
    }
  }
}

// An attempt whose spelling is listed has been kept already, and one whose list is full is crowded.
proof fn the_list_decides(
  spellings_at: Map<(Text, Bool), List<Text>>,
  kept: [Attempt],
  attempt: Attempt,
) {
  require lists_spellings(spellings_at, kept)

  spec listed = spellings_at.get((attempt.pending, attempt.ends_in_consonant)) else []
  claim is_at(kept, point(attempt)) == listed.any(it => it == attempt.division.glyphs())
  claim if listed.size >= 3 { is_crowded(kept, point(attempt)) }

  prove every it in kept {
    if point(it) == point(attempt) { it.pending == attempt.pending }
  } by {
    chars.same_text(it.pending, attempt.pending)
  }

  prove every spelling in listed {
    is_at(kept, Point { ..point(attempt), spelling: spelling.bytes })
  }

  if listed.size >= 3 {
    prove listed[0] != listed[1] and listed[0] != listed[2] and listed[1] != listed[2]
  }
}

proof fn keeping_one_more(kept: [Attempt], attempt: Attempt, more: [Attempt]) {
  require more == kept + [attempt] and kept.all_distinct(point) and not is_at(kept, point(attempt))

  claim more.all_distinct(point) and is_at(more, point(attempt))
  claim every place: Point {
    if covers(kept, place) { covers(more, place) }
  }
}
