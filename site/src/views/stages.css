.stages { display: grid; grid-template-columns: auto minmax(0, 1fr); gap: 0.35rem 1rem; align-items: baseline; margin: 0; }
dt { max-width: 9rem; color: var(--muted-foreground); font-size: 0.875rem; font-weight: 400; }
dd { margin: 0; font-family: var(--font-heading); font-size: 1.15rem; overflow-wrap: anywhere; }
mark { margin-inline: 0.1em; padding-inline: 0.25em; border-radius: 4px; background: var(--muted); color: var(--primary-text); }
small { color: var(--muted-foreground); font-family: var(--font-sans); font-size: 0.8rem; line-height: 1.3; }

.divisions { display: flex; flex-wrap: wrap; gap: 0.4rem 1.25rem; }
.divisions > small { flex-basis: 100%; }
.syllables { display: flex; flex-wrap: wrap; gap: 2px; }
.syllable { display: grid; justify-items: center; min-width: 2.1rem; padding: 0.1rem 0.2rem 0.2rem; border-radius: 4px; background: var(--muted); }
.stuck { background: var(--undecided-fill); outline: 1px dashed var(--undecided); }
