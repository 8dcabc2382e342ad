// Lemmas for the claims in notes.stet.
part of notes

proof fn a_label_is_set_aside(label: [Char], gap: [Char], line: [Char], listed: [Char]) {
  require is_label(label) and not label.any(is_blank)
  require not gap.is_empty() and gap.all(is_space)
  require not line.all(is_blank) and listed == label + gap + line

  claim unlabeled(trimmed_end(listed)) == unlabeled(trimmed_end(line))
  claim labels_of(trimmed_end(listed)) == [label] + labels_of(trimmed_end(line))

  kept = trimmed_end(line)
  prove trimmed_end(listed) == label + gap + kept
  prove trimmed_start(label + gap + kept) == label + gap + kept
  prove first_run(label + gap + kept) == label
  prove trimmed_start(gap + kept) == trimmed_start(kept)
  prove unlabeled(gap + kept) == unlabeled(kept) and labels_of(gap + kept) == labels_of(kept)
  prove unlabeled(label + gap + kept) == unlabeled(kept)
  prove labels_of(label + gap + kept) == [label] + labels_of(kept)
}

proof fn one_more_label(
  longer: Phrase,
  shorter: Phrase,
  label: [Char],
  labels: [List<Char>],
  rest: Phrase,
) {
  require is_labeled(longer, [label] + labels, rest) and is_labeled(shorter, labels, rest)

  claim is_labeled(longer, [label], shorter)

  prove every at in 0..labels.size { longer.tokens[at + 1] == shorter.tokens[at] } by {
    chars.same_text(longer.tokens[at + 1].written, shorter.tokens[at].written)
  }
}

proof fn cutting_keeps_the_ink(line: [Char], at: Int) {
  require 0 <= at <= line.size

  claim ink(line) == ink(line[..at]) + ink(line[at..])
}

proof fn trimming_keeps_the_ink(line: [Char]) {
  claim ink(trimmed_start(line)) == ink(line) and ink(trimmed_end(line)) == ink(line)
}

proof fn labels_keep_the_ink(line: [Char]) {
  decreases line.size
  claim labels_of(line).flat_map(ink) + ink(unlabeled(line)) == ink(line)

  trimming_keeps_the_ink(line)
  rest = trimmed_start(line)
  run = first_run(rest)
  if is_label(run) {
    cutting_keeps_the_ink(rest, run.size)
    labels_keep_the_ink(rest[run.size..])
  }
}

proof fn ink_of_runs(runs: [List<Char>]) {
  claim runs.flat_map(ink) == ink(runs.flat_map(run => run))
}

proof fn spaces_have_no_ink(line: [Char]) {
  claim ink(line.filter(c => not is_space(c))) == ink(line)
}

proof fn parts_keep_the_ink(phrase: Phrase, line: [Char], at: Int, after: Int) {
  require 0 <= at <= after <= line.size and ink(line[at..after]) == []
  require phrase.tokens.map(token => token.written.char_list()) == runs_of(line[..at])
  require phrase.english.char_list() == trimmed_start(line[after..])

  claim ink_of(:phrase(phrase)) == ink(line)

  flat_map_same(phrase.tokens, token => ink(token.written.char_list()), runs_of(line[..at]), ink)
  ink_of_runs(runs_of(line[..at]))
  spaces.runs_have_all_but_spaces(line[..at])
  spaces_have_no_ink(line[..at])
  trimming_keeps_the_ink(line[after..])
  cutting_keeps_the_ink(line, after)
}

proof fn lines_have_all_the_ink(notes: [Char]) {
  claim notes.split_where(is_line_break).flat_map(ink) == ink(notes)

  if notes.find_where(is_line_break) is some(end) { lines_have_all_the_ink(notes[end + 1..]) }
}
