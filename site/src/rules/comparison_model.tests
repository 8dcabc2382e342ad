// A slow model of joining one word's answers, which takes README.md's four rules in their order.
import ./answers { Answers }
import ./comparison { Choices, Comparison, Side }
import ./helpers { ata }
import ./one_answer { Answer }
import ./refiling
import ./withdrawals { Withdrawal, Withdrawn }

type English = wood | girl | fire

table Spelled | text: Str {
  da          | "ᎠᏓ"
  ta          | "ᎠᏔ"
  de          | "ᎠᏕ"
}

type Day = Int where 1 <= it <= 3
data Row { spelled: Spelled, is_kept: Bool, english: List<English>, day: Int }

// What she said of one English: nothing, the word's spelling for any meaning, or one that's kept.
type Use = unasked | general | kept(Spelled, Day)
data Book { spelled: Spelled, day: Day, wood: Use, girl: Use, fire: Use }

fn Book.rows(self) -> List<Row> {
  uses = [@wood, @girl, @fire]
  var rows = List<Row>()
  english = English.all.filter(it => uses[Int(it)] == :general)
  if not english.is_empty() {
    rows.push(Row { spelled: @spelled, is_kept: false, english, day: @day })
  }

  for it in English.all {
    if uses[Int(it)] is :kept(spelled, day) {
      rows.push(Row { spelled, is_kept: true, english: [it], day })
    }
  }

  rows
}

fn Row.text(self) -> Text {
  english = @english.map(it => Text(it.name)).sorted().join(", ")
  "{@spelled.text} {if @is_kept { "kept to" } else { "for" }} {english} on {@day}"
}

fn filed(rows: [Row]) -> Answers {
  var given = Answers()
  for row in rows { given.put(ata(row.text())) }
  given
}

fn text_of(hers: Answer) -> Text {
  tokens = hers.tokens().sorted_by(it => it.own_english[..])
  helpers.described(Answer { ..hers, token: tokens[0], later_tokens: tokens[1..].list() })
}

fn Row.kept_to(self, english: English) -> Row { Row { ..self, is_kept: true, english: [english] } }

fn Row.shared_with(self, other: Row) -> List<English> {
  @english.filter(it => other.english.has(it))
}

fn narrow(rows: [Row], others: [Row]) -> List<Row> {
  rows.flat_map(row => {
    kept = others
      .filter(it => it.is_kept and it.spelled == row.spelled)
      .flat_map(it => it.shared_with(row))
    rest = Row { ..row, english: row.english.filter(it => not kept.has(it)) }
    kept.map(it => row.kept_to(it)) + [rest].filter(it => not it.english.is_empty())
  })
}

// A disagreement is about one English, or about any meaning.
data Pair { ours: Row, theirs: Row, english: English? }
data Picks { any: Side, wood: Bool, girl: Bool, fire: Bool, ticks_general: Bool, ticks_kept: Bool }

fn Pair.can_keep_both(self) -> Bool { @english is none and @ours.shared_with(@theirs).is_empty() }

fn Picks.side(self, english: English?, can_keep_both: Bool) -> Side {
  one = english else return if @any == :both and not can_keep_both { :ours } else { @any }
  if [@wood, @girl, @fire][Int(one)] { :theirs } else { :ours }
}

fn Picks.ticks(self, is_kept: Bool) -> Bool {
  if is_kept { @ticks_kept } else { @ticks_general }
}

fn disagreements(ours: [Row], theirs: [Row]) -> List<Pair> {
  ours.flat_map(a => theirs.filter_map(b => {
    if a.spelled == b.spelled { return none }
    if not a.is_kept and not b.is_kept { return Pair { ours: a, theirs: b, english: none } }
    Pair { ours: a, theirs: b, english: try a.shared_with(b).first() }
  }))
}

// What's left of one side's row after the choices. `is_wanted` is false if it's new and unticked.
fn left_of(row: Row, side: Side, pairs: [Pair], picks: Picks, is_wanted: Bool) -> List<Row> {
  var english = copy row.english, won = List<English>(), stays = is_wanted, is_beside = false
  for pair in pairs.filter(it => row == if side == :ours { it.ours } else { it.theirs }) {
    picked = picks.side(pair.english, pair.can_keep_both())
    if pair.english is some(one) {
      if picked == side { won.push(one) } else { english.retain(it => it != one) }
    } else {
      stays = picked == side or (picked == :both and side == :ours)
      is_beside = picked == :both
    }
  }

  if stays {
    return [Row { ..row, english }].filter(it => not it.english.is_empty())
  }

  (if is_beside { english } else { won }).map(it => row.kept_to(it))
}

fn Row.is_one_with(self, other: Row) -> Bool {
  @spelled == other.spelled
    and @is_kept == other.is_kept
    and (not @is_kept or @english == other.english)
}

fn model_join(ours: [Row], theirs: [Row], picks: Picks) -> List<Row> {
  pairs = disagreements(ours, theirs)
  var rows = ours.flat_map(row => left_of(row, :ours, pairs, picks, true))
  for row in theirs {
    is_new = not ours.any(it => it.is_one_with(row))
      and row.english.any(
        one => not pairs.any(it => it.theirs == row and (it.english else one) == one)
      )
    for left in left_of(row, :theirs, pairs, picks, not is_new or picks.ticks(row.is_kept)) {
      if rows.find_where(it => it.is_one_with(left)) is some(at) {
        rows[at].english += left.english.filter(it => not rows[at].english.has(it))
      } else {
        rows.push(left)
      }
    }
  }

  // Each has the latest date of the rows that it was made from.
  rows.map(row => Row {
    ..row,
    day: (ours + theirs).filter(it => it.is_one_with(row)).map(it => it.day).max() else row.day,
  })
}

fn choices_for(compared: Comparison, picks: Picks) -> Choices {
  Choices {
    sides: Map.of(compared.findings.disagreements.values(), it => {
      (it, picks.side(English.from_name(it.word_key.meaning), it.can_keep_both))
    }),
    ticks: Map.of(
      compared.findings.additions.values(),
      it => (it, picks.ticks(it.answer.is_kept())),
    ),
  }
}

const none_withdrawn = Withdrawn([], "Mara")

data Trial { here: Book, backup: Book, picks: Picks }

test "a join finds and does what the model does" (trials: List<Trial>) {
  for Trial { here, backup, picks } in trials {
    (ours, theirs) = (narrow(here.rows(), backup.rows()), narrow(backup.rows(), here.rows()))
    compared = Comparison(filed(here.rows()), filed(backup.rows()), none_withdrawn)
    found = compared.findings.disagreements.map((_, it) => {
      (text_of(it.ours), text_of(it.theirs.answer), it.can_keep_both)
    })

    pairs =
      disagreements(ours, theirs).map(it => (it.ours.text(), it.theirs.text(), it.can_keep_both()))
    expect found.sorted() == pairs.sorted()

    joined = compared.joined(choices_for(compared, picks))
    expect joined.by_word.values().map(text_of).sorted()
      == model_join(ours, theirs, picks).map(it => it.text()).sorted()

    // It makes no rivals of its own.
    expect refiling.refiled(joined) == joined

    // Nothing changes unless it was shown.
    if compared.findings.is_empty() { expect joined == filed(here.rows()) }
  }
}

test "once all of a backup is taken, it has nothing more to join" (
  books: List<(Book, Book, Bool)>,
) {
  for (here, backup, keeps_both) in books {
    compared = Comparison(filed(here.rows()), filed(backup.rows()), none_withdrawn)
    all = Picks {
      any: :theirs,
      wood: true,
      girl: true,
      fire: true,
      ticks_general: true,
      ticks_kept: true,
    }

    is_beside = keeps_both and compared.findings.disagreements.any((_, it) => it.can_keep_both)
    joined = compared.joined(
      choices_for(compared, if is_beside { Picks { ..all, any: :both } } else { all })
    )
    expect Comparison(joined, filed(backup.rows()), none_withdrawn).findings.is_empty()
  }
}

test "a withdrawn spelling never comes unless it's ticked or chosen" (trials: List<Trial>) {
  withdrawn = [
    Withdrawal { writer_name: "Mara", word: "ata", spelling: ata("ᎠᏔ for wood on 1").spelling },
  ]
  for Trial { here, backup, picks } in trials {
    if here.rows().any(it => it.spelled == :ta) { continue }
    compared = Comparison(filed(here.rows()), filed(backup.rows()), Withdrawn(withdrawn, "Mara"))
    var choices = Choices { sides: choices_for(compared, picks).sides }
    for _, it in compared.findings.disagreements {
      if it.theirs.is_withdrawn { choices.sides[it] = :ours }
    }

    expect compared.joined(choices).by_word.all((_, it) => it.spelling != "ᎠᏔ")
  }
}
