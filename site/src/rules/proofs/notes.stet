// Lemmas for the claims in notes.stet.
part of notes

proof fn runs_have_all_but_spaces(chars: [Char]) {
  claim runs_of(chars).flat_map(run => run) == chars.filter(c => not is_space(c))

  if chars.find_where(is_space) is some(end) {
    runs_have_all_but_spaces(chars[end + 1..])
    prove chars == chars[..end] + [chars[end]] + chars[end + 1..]
    prove chars[..end].filter(c => not is_space(c)) == chars[..end]
    prove chars.split_where(is_space) == [chars[..end]] + chars[end + 1..].split_where(is_space)
    prove runs_of(chars).flat_map(run => run)
      == chars[..end] + runs_of(chars[end + 1..]).flat_map(run => run)
  }
}

proof fn a_label_is_set_aside(label: [Char], gap: [Char], line: [Char], listed: [Char]) {
  require is_label(label) and not label.any(is_blank)
  require not gap.is_empty() and gap.all(is_space)
  require not line.all(is_blank) and listed == label + gap + line

  claim unlabeled(trimmed_end(listed)) == unlabeled(trimmed_end(line))
  claim labels_of(trimmed_end(listed)) == [label] + labels_of(trimmed_end(line))

  kept = trimmed_end(line)
  prove trimmed_end(listed) == label + gap + kept
  prove trimmed_start(label + gap + kept) == label + gap + kept
  prove first_run(label + gap + kept) == label
  prove trimmed_start(gap + kept) == trimmed_start(kept)
  prove unlabeled(gap + kept) == unlabeled(kept) and labels_of(gap + kept) == labels_of(kept)
  prove unlabeled(label + gap + kept) == unlabeled(kept)
  prove labels_of(label + gap + kept) == [label] + labels_of(kept)
}

proof fn one_more_label(
  longer: Phrase,
  shorter: Phrase,
  label: [Char],
  labels: [List<Char>],
  rest: Phrase,
) {
  require is_labeled(longer, [label] + labels, rest) and is_labeled(shorter, labels, rest)

  claim is_labeled(longer, [label], shorter)

  prove every at in 0..labels.size { longer.tokens[at + 1] == shorter.tokens[at] } by {
    prove ([label] + labels)[at + 1] == labels[at]
    chars.same_text(longer.tokens[at + 1].written, shorter.tokens[at].written)
  }

  prove every at in labels.size..shorter.tokens.size {
    longer.tokens[at + 1] == shorter.tokens[at]
  } by {
    prove longer.tokens[at + 1] == rest.tokens[at - labels.size]
  }

  prove longer.tokens[1..] == shorter.tokens
  prove ([label] + labels)[0] == label
}
