// Shows a word as it goes through each stage, so that a writer can see which mapping is missing.
import ../rules/division { Syllable }
import ../rules/mappings
import ../rules/speller { Analysis }
import ../rules/tokens { Token }
import ../rules/writers { Writer }
import ../store

pub view Stages(token: Token, writer: Writer, analysis: Analysis) {
  <dl class="stages">
    <dt>"{writer.name} wrote"</dt>
    <dd>{token.parts().word}</dd>
    <dt>"Without marks"</dt>
    <dd>{analysis.letters}</dd>
    <dt>"After mappings"</dt>
    <dd>
      for i, piece in analysis.pieces key i {
        if piece.is_mapped() {
          <mark>{mappings.describe_sounds(piece.sounds)}</mark>
        } else {
          {piece.written}
        }
      }
    </dd>
    <dt>"By the chart"</dt>
    <dd class="divisions">
      for i, found in analysis.divisions key i { <Syllables syllables={found.syllables}/> }
      if analysis.divisions.is_empty() and token.may_be_two_words() {
        <small>"No spelling is offered. If it's two words, add a space between them."</small>
      } else if analysis.divisions.is_empty() {
        <Syllables syllables={division.outline(analysis.pieces, store.spelling.index)}/>
        <small>
          "No spelling fits. A vowel may have gone unspoken, or a mapping may be missing."
        </small>
      } else if analysis.divisions.size == division.most_kept {
        <small>"There may be more. These are the first {division.most_kept}."</small>
      }
    </dd>
  </dl>
}

view Syllables(syllables: [Syllable]) {
  <div class="syllables">
    for i, syllable in syllables key i {
      <span class="syllable" class.stuck={syllable.glyph.is_empty()}>
        <span lang="chr">
          if syllable.glyph.is_empty() { "?" } else { {syllable.glyph} }
        </span>
        <small>{syllable.sound}</small>
      </span>
    }
  </div>
}
