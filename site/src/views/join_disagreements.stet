// Where the two notebooks disagree, with a choice for each that starts unmade, and the words that
// can't be compared until their rivals are settled.
import codec
import json
import ../rules/comparison { Disagreement, Incoming, Side }
import ../rules/differences { Differences }
import ../rules/one_answer { Answer }
import ../rules/preview { Choices, Preview, Share }
import ../rules/wording
import ./join_lists { Part }

table title_of(side: Side) -> Str {
  :ours   => "This notebook's"
  :theirs => "The backup's"
  :both   => "Keep both"
}

pub view Disagreements(shown: Preview, edit choices: Choices) {
  live count = shown.open_count(Choices {})

  <Part title="Disagreements" count={@count} ticked={@count}>
    <p class="muted">
      "What you don't choose is left out. Where the choice is just for one English, a spelling stays for any other that she gave it for."
    </p>
    if shown.chart is some(found) {
      <SetChoice title="The syllable chart" found={found} choices={edit @choices}/>
    }
    for share in shown.shares key share.writer.id {
      if share.mappings is some(found) {
        <SetChoice title="{share.name}'s mappings" found={found} choices={edit @choices}/>
      }
      for word_key, found in share.answers.disagreements key word_key.id() {
        <AnswerChoice
          writer={share.name}
          found={found}
          chosen={@choices.answers.side(found)}
          on.choose={@choices.answers.sides[found] = value}
        />
      }
    }
  </Part>
}

view Option(group: HtmlName, side: Side, chosen: Side?, children: view(), on.choose: Side) {
  <label class="option {side.name}">
    <input type="radio" name={group} checked={chosen == side} on.change={on.choose(side)}/>
    <span class="offered"><strong>{title_of(side)}</strong>children()</span>
  </label>
}

view SetChoice(title: Str, found: Differences, edit choices: Choices) {
  group = set_id(found)

  <fieldset id={set_id(found)} tabindex="-1">
    <legend>{title}</legend>
    for side in [Side.ours, Side.theirs] {
      <Option
        group={group}
        side={side}
        chosen={@choices.side(found)}
        on.choose={@choices.sets[found] = value}
      >
        for at, it in found.all key at {
          <span class="difference">
            if side == :ours { {it.ours} } else { {it.theirs} }
          </span>
        }
      </Option>
    }
  </fieldset>
}

view AnswerChoice(writer: Str, found: Disagreement, chosen: Side?, on.choose: Side) {
  group = answer_id(found)
  theirs = found.theirs.answer

  <fieldset id={group} tabindex="-1">
    <legend>"{writer}'s “{found.ours.token.parts().word}”, {subject_of(found)}"</legend>
    <Option group={group} side={:ours} chosen={chosen} on.choose={on.choose(value)}>
      <Spelled answer={found.ours}/>
    </Option>
    <Option group={group} side={:theirs} chosen={chosen} on.choose={on.choose(value)}>
      <Spelled answer={theirs}/>
      if found.theirs.is_withdrawn { <span class="warning">{join_lists.withdrawn_note}</span> }
    </Option>
    if found.can_keep_both {
      <Option group={group} side={:both} chosen={chosen} on.choose={on.choose(value)}>
        <span>
          <span lang="chr">{theirs.spelling}</span>
          " will be only for {wording.listed_english(theirs.tokens())}."
        </span>
      </Option>
    }
  </fieldset>
}

view Spelled(answer: Answer) {
  <span class="spelling" lang="chr">{answer.spelling}</span>
  <span>"For {wording.scope_of(answer)}"</span>
  <span class="muted">"Approved {answer.day}"</span>
}

pub view NotJoined(shares: List<Share>) {
  count = shares.sum(it => it.answers.unjoined.size)

  if count == 0 { return }

  <Part title="Not joined" count={count} ticked={count}>
    <p class="muted">
      "Rivals are two spellings that she gave one word, for the same English or both for any meaning. A word below won't be joined until its rivals are settled, so its answers here stay just as they are."
    </p>
    <p class="muted">
      "To settle them, ask her, and select the word in the notebook that has them. Withdraw or correct a spelling that's a mistake. If each is right for its own English, approve one again only for that English. Then join again, with a new backup if the rivals were in the backup."
    </p>
    for share in shares key share.writer.id {
      for word, found in share.answers.unjoined key word.id() {
        <fieldset>
          <legend>"{share.name}'s “{found.ours[0].token.parts().word}”"</legend>
          <Listed
            side={:ours}
            given={found.ours.map(answer => Incoming { answer, is_withdrawn: false })}
          />
          <Listed side={:theirs} given={found.theirs}/>
        </fieldset>
      }
    }
  </Part>
}

view Listed(side: Side, given: List<Incoming>) {
  <div class="option offered {side.name}">
    <strong>{title_of(side)}</strong>
    if given.any(it => it.answer.word_key.rival > 0) {
      <span class="warning">"It has rivals to settle."</span>
    }
    for it in given key it.answer.word_key.id() {
      <span class="spelling" lang="chr">{it.answer.spelling}</span>
      <span class="english">
        "“{it.answer.token.parts().word}” for {wording.scope_of(it.answer)}"
      </span>
      if it.is_withdrawn { <span class="warning">{join_lists.withdrawn_note}</span> }
    }
  </div>
}

fn subject_of(found: Disagreement) -> Text {
  if found.word_key.meaning.is_empty() { return "for any meaning" }
  "just for {wording.quoted_english(found.ours.kept_to(found.word_key).token)}"
}

fn set_id(found: Differences) -> HtmlName {
  if found.writer_id is some(id) { "mappings-{id}" } else { "chart" }
}

fn answer_id(found: Disagreement) -> HtmlName { "answer-{codec.hex(json.encode(found.word_key))}" }

pub fn focus_first_open(shown: Preview, choices: Choices) {
  if shown.differing_sets().first_where(it => choices.side(it) is none) is some(found) {
    return Window.focus(set_id(found))
  }

  open = shown.shares.flat_map(it => it.answers.open_disagreements(choices.answers))
  Window.focus(answer_id(open.first() else return))
}
