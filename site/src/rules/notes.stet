// The first stage reads a lesson's notes into lines and words, and changes nothing that was
// written.
//
//     # A heading
//     osiyo = hello
//     ama aquaduli = water | I want
import unicode
import ./proofs/chars
import ./spaces { is_space, runs_of, split_at_spaces }
import ./tokens { Token, is_word }

part proofs/notes

pub type Line = heading(Text) | phrase(Phrase)

pub data Phrase { tokens: List<Token>, english: Text, gloss: Gloss }

// How the English lines up. It's `miscounted` if it has bars, but not one part for each word.
pub type Gloss = word_by_word | whole | miscounted(parts: Int, words: Int)

pub fn read_lines(notes: Str) -> List<Line> {
  // Only blank lines are left out, and the rest stay in order.
  spec kept = notes.char_list().split_where(is_line_break).filter(line => not line.all(is_blank))
  claim result.size == kept.size
  claim every at, line in kept { result[at] == read_line(line) }

  // No letter, digit or mark of the notes is lost, added or moved.
  claim result.flat_map(ink_of) == ink(notes.char_list())

  all_chars = notes.char_list()
  lines = all_chars.split_where(is_line_break).filter(line => not line.all(is_blank))
  read = lines.map(read_line)
  proof lines_have_all_the_ink(all_chars)
  proof filter_flat_map(all_chars.split_where(is_line_break), line => not line.all(is_blank), ink)
  proof flat_map_same(read, ink_of, lines, ink)
  read
}

// A word processor's soft line break may be pasted as a vertical tab, or as U+2028.
fn is_line_break(c: Char) -> Bool {
  c is '\n' | '\r' | '\u{b}' | '\u{c}' | '\u{85}' | '\u{2028}' | '\u{2029}'
}

// Everything but spaces, and the signs that can divide a line or make a heading.
spec fn is_ink(c: Char) -> Bool { not is_blank(c) and c is not '=' | '-' | '–' | '—' | '#' }

spec fn ink(chars: [Char]) -> List<Char> { chars.filter(is_ink) }

spec fn ink_of(line: Line) -> List<Char> {
  match line {
    :heading(title) => ink(title.char_list())
    :phrase(phrase) => phrase.tokens.flat_map(token => ink(token.written.char_list()))
      + ink(phrase.english.char_list())
  }
}

fn read_line(line: [Char]) -> Line {
  claim ink_of(result) == ink(line)

  spec rest_of_line = unlabeled(trimmed_end(line))
  claim (result is :heading(_)) == (rest_of_line.first() == '#')

  // The labels come first, as they were written, and the rest reads as it would on its own.
  claim if result is :phrase(phrase) {
    is_labeled(phrase, labels_of(trimmed_end(line)), read_unlabeled(rest_of_line))
  }

  (labels, rest) = split_labels(trim_end(line))
  proof trimming_keeps_the_ink(line)
  proof labels_keep_the_ink(trimmed_end(line))
  if rest.first() == '#' { return :heading(read_heading(labels, rest)) }

  phrase = read_unlabeled(rest)
  in_front = labels.map(label => Token { written: label, line_english: phrase.english })
  proof flat_map_same(
    in_front,
    token => ink(token.written.char_list()),
    labels_of(trimmed_end(line)),
    ink,
  )
  :phrase(Phrase { ..phrase, tokens: in_front + phrase.tokens })
}

fn read_heading(labels: [Text], rest: [Char]) -> Text {
  claim ink(result.char_list()) == labels.map(label => label.char_list()).flat_map(ink) + ink(rest)

  var heading = List<Char>()
  for at, label in labels {
    invariant ink(heading) == labels[..at].map(it => it.char_list()).flat_map(ink)

    heading.extend(label.char_list())
    heading.push(' ')
  }

  start = rest.find_where(c => c != '#') else rest.size
  title = trim_start(rest[start..])
  prove ink(title) == ink(rest) by {
    trimming_keeps_the_ink(rest[start..])
    prove ink(rest[..start]) == []
  }

  heading.extend(title)
  text = Text.from_chars(heading)
  prove text.char_list() == heading
  text
}

spec fn is_labeled(phrase: Phrase, labels: [List<Char>], plain: Phrase) -> Bool {
  phrase.english == plain.english
    and phrase.gloss == plain.gloss
    and phrase.tokens.size == labels.size + plain.tokens.size
    and phrase.tokens[labels.size..] == plain.tokens
    and every at, label in labels {
      phrase.tokens[at].written.char_list() == label
        and not is_word(phrase.tokens[at].written)
        and phrase.tokens[at].own_english.is_empty()
        and phrase.tokens[at].line_english == plain.english
    }
}

// Sets aside the numbers, bullets and dashes that begin a line, so that the space after one is
// never taken for a divider. The rest is just as it would be on a line of its own.
fn split_labels(line: [Char]) -> (List<Text>, [Char]) {
  claim result.0.map(label => label.char_list()) == labels_of(line)
  claim every label in result.0 { not is_word(label) }
  claim result.1 == unlabeled(line)

  var labels = List<Text>(), rest = line
  loop {
    invariant labels.map(label => label.char_list()) + labels_of(rest) == labels_of(line)
    invariant unlabeled(rest) == unlabeled(line)

    rest = trim_start(rest)
    piece = rest[..(rest.find_where(is_space) else rest.size)]
    if piece.is_empty() or piece.any(unicode.is_letter) or piece.has('=') or piece[0] == '#' {
      return (labels, rest)
    }

    labels.push(Text.from_chars(piece))
    rest = rest[piece.size..]
  }
}

// A number, a bullet or a dash. An "=" and a "#" keep their own meanings.
spec fn is_label(run: [Char]) -> Bool {
  not run.is_empty() and run[0] != '#' and every c in run { not unicode.is_letter(c) and c != '=' }
}

spec fn first_run(line: [Char]) -> [Char] { line[..(line.find_where(is_space) else line.size)] }

spec fn labels_of(line: [Char]) -> List<List<Char>> {
  decreases line.size

  rest = trimmed_start(line)
  run = first_run(rest)
  if is_label(run) { [run] + labels_of(rest[run.size..]) } else { [] }
}

spec fn unlabeled(line: [Char]) -> [Char] {
  decreases line.size
  claim result.size <= line.size

  rest = trimmed_start(line)
  run = first_run(rest)
  if is_label(run) { unlabeled(rest[run.size..]) } else { rest }
}

// What's trimmed from the ends of a line: any kind of space, or a byte order mark.
fn is_blank(c: Char) -> Bool { c.is_space() or c == '\u{feff}' }

// The claims above go by is_blank, so it has to leave out every letter and mark.
claim every c: Char {
  if c is '!'..='~' | '\u{a1}'..='\u{167f}' | '\u{1681}'..='\u{1fff}' | '\u{2010}'..='\u{2027}'
      | '\u{2070}'..='\u{209f}' {
    not is_blank(c)
  }
}

spec fn trimmed_start(line: [Char]) -> [Char] {
  line[(line.find_where(c => not is_blank(c)) else line.size)..]
}

spec fn trimmed_end(line: [Char]) -> [Char] {
  line[..(line.find_last_where(c => not is_blank(c)) else -1) + 1]
}

fn trim_start(line: [Char]) -> [Char] {
  line[(line.find_where(c => not is_blank(c)) else line.size)..]
}

fn trim_end(line: [Char]) -> [Char] {
  line[..(line.find_last_where(c => not is_blank(c)) else -1) + 1]
}

// Reads a phrase that has no labels.
fn read_unlabeled(line: [Char]) -> Phrase {
  // Its words are what's before the divider, and its English is all that's after.
  spec end = find_divider(line) else line.size
  claim result.tokens.map(token => token.written.char_list()) == runs_of(line[..end])
  claim result.english.char_list() == trimmed_start(line[min(end + 1, line.size)..])
  claim is_paired(result)
  claim ink_of(:phrase(result)) == ink(line)

  at = find_divider(line) else line.size
  after = min(at + 1, line.size)
  phrase = read_phrase(Text.from_chars(line[..at]), Text.from_chars(trim_start(line[after..])))
  prove ink(line[at..after]) == []
  proof parts_keep_the_ink(phrase, line, at, after)
  phrase
}

// An "=" comes before a tab, and a tab before a spaced dash. Anything else divides nothing.
spec fn strength(line: [Char], at: Int) -> Int {
  match line.get(at) else ' ' {
    '=' => 3
    '\t' => 2
    '-' | '–' | '—'
      if 0 < at < line.size - 1 and is_space(line[at - 1]) and is_space(line[at + 1]) => 1
    else => 0
  }
}

fn find_divider(line: [Char]) -> Int? {
  // It's the first of the strongest dividers, and one is found whenever there is one.
  claim (result is none) == every at in 0..line.size { strength(line, at) == 0 }
  claim if result is some(at) {
    0 <= at < line.size
      and (every earlier in 0..at { strength(line, earlier) < strength(line, at) })
      and every later in at..line.size { strength(line, later) <= strength(line, at) }
  }

  // Only an "=" can part a line within a word, so "o-si-yo" stays whole, with all of its marks.
  claim if result is some(at) and line[at] != '=' {
    is_space(line[at]) or (is_space(line[at - 1]) and is_space(line[at + 1]))
  }

  if line.find('=') is some(at) { return at }
  if line.find('\t') is some(at) { return at }
  for at in 1..line.size - 1 {
    if line[at] is '-' | '–' | '—' and is_space(line[at - 1]) and is_space(line[at + 1]) {
      return at
    }
  }

  none
}

// If the bars give a part for each word, the first word has the first part, and so on. Otherwise no
// word has English of its own, and a number or a bullet never has any.
pub spec fn is_paired(phrase: Phrase) -> Bool {
  words = phrase.tokens.filter(token => is_word(token.written))
  parts = phrase.english.split_text("|")
  (phrase.gloss == :word_by_word) == (parts.size == words.size)
    and (if phrase.gloss == :word_by_word {
      every at, word in words { word.own_english == unicode.trim(parts[at]) }
    })
    and every token in phrase.tokens {
      if phrase.gloss != :word_by_word or not is_word(token.written) {
        token.own_english.is_empty()
      }
    }
}

pub fn read_phrase(cherokee: Str, english: Str) -> Phrase {
  claim result.tokens.map(token => token.written) == split_at_spaces(cherokee)
  claim result.english == english and every token in result.tokens { token.line_english == english }
  claim is_paired(result)

  written = split_at_spaces(cherokee)
  parts = english.split_text("|").map(unicode.trim)
  word_count = written.count(it => is_word(it))
  gloss: Gloss = if parts.size == word_count {
    :word_by_word
  } else if parts.size == 1 {
    :whole
  } else {
    :miscounted(parts.size, word_count)
  }

  var tokens = List<Token>(), words_seen = 0
  for at, piece in written {
    spec words = tokens.filter(token => is_word(token.written))

    invariant tokens.map(token => token.written) == written[..at]
    invariant words.size == written[..at].count(it => is_word(it))
    invariant if gloss == :word_by_word {
      words_seen == words.size and every nth, word in words { word.own_english == parts[nth] }
    }

    var token = Token { written: piece, line_english: english }
    if gloss == :word_by_word and is_word(piece) {
      token.own_english = parts[words_seen]
      words_seen += 1
    }

    tokens.push(token)
  }

  Phrase { tokens, english, gloss }
}

// The phrase's Cherokee, as it was written.
pub fn Phrase.written(self) -> Text { @tokens.map(token => token.written).join(" ") }

// A number or a bullet in front of a line, with spaces or tabs after it, never changes that line's
// words or English. A word's spelling and its mark follow from those.
pub proof fn a_label_changes_nothing(label: [Char], gap: [Char], line: [Char], listed: [Char]) {
  require is_label(label) and not label.any(is_blank)
  require not gap.is_empty() and gap.all(is_space)
  require not line.all(is_blank) and listed == label + gap + line

  claim (read_line(listed) is :heading(_)) == (read_line(line) is :heading(_))
  claim if read_line(line) is :phrase(plain) {
    read_line(listed) is :phrase(phrase) and is_labeled(phrase, [label], plain)
  }

  a_label_is_set_aside(label, gap, line, listed)
  (own, rest) = (labels_of(trimmed_end(line)), read_unlabeled(unlabeled(trimmed_end(line))))
  if read_line(line) is :phrase(plain) and read_line(listed) is :phrase(phrase) {
    one_more_label(phrase, plain, label, own, rest)
  }
}
