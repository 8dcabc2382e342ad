.interlinear { display: grid; gap: 0.9rem; }
.interlinear > * { min-width: 0; }

h3 {
  margin: 0.6rem 0 0;
  padding-bottom: 0.3rem;
  border-bottom: 1px solid var(--border);
  color: var(--primary-text);
  font-size: 1.1rem;
  break-after: avoid;
}
h3:first-child { margin-top: 0; }

.passage { break-inside: avoid; }
.words { display: flex; flex-wrap: wrap; gap: 0.5rem 0.6rem; margin-inline: -0.5rem; }

.word {
  display: grid;
  align-content: start;
  justify-items: start;
  gap: 0;
  max-width: 100%;
  padding: 0.2rem 0.5rem;
  border: 1.5px dashed transparent;
  border-radius: var(--radius);
  text-align: start;
  overflow-wrap: anywhere;
}

button.word { width: auto; cursor: pointer; }
button.word:hover { box-shadow: 0 0 0 2px var(--primary); }

.syllabary { border-bottom: 3px solid transparent; font-size: 1.9rem; line-height: 1.25; }
.pronunciation { font-family: var(--font-heading); font-size: 1.1rem; line-height: 1.5; }
.english { color: var(--muted-foreground); font-size: 0.95rem; font-style: italic; }
.whole { margin: 0.15rem 0 0; overflow-wrap: anywhere; }
.doubt { margin: 0.3rem 0 0; color: var(--undecided-text); font-size: 0.875rem; }

/* Each state has a shape as well as a color, so that it survives a black-and-white printer. */
.approved .syllabary { border-bottom-color: var(--approved); }
.undecided { background: var(--undecided-fill); border-color: var(--undecided); }
.undecided .syllabary { color: var(--undecided-text); }
