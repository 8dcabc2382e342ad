.answer { width: min(58rem, 100vw - 1.5rem); max-width: none; }

header { display: flex; flex-wrap: wrap; align-items: baseline; justify-content: start; gap: 0 0.75rem; }
header h2 { flex: 0 1 auto; margin: 0; font-family: var(--font-heading); font-size: 1.75rem; overflow-wrap: anywhere; }
header p { flex: 1; margin: 0; font-size: 1.1rem; }

form { max-width: none; }
.halves { display: grid; grid-template-columns: minmax(0, 1fr) minmax(0, 1fr); gap: 2rem; align-items: start; }

.choices { display: flex; flex-wrap: wrap; gap: 0.5rem; }
.choices:empty { display: none; }
.choices button { flex-direction: column; gap: 0; max-width: 100%; height: auto; padding: 0.4rem 1rem; font-size: 1.75rem; white-space: normal; overflow-wrap: anywhere; }
.choices small { color: var(--approved); font-size: 0.75rem; }
.choices [aria-pressed="true"] { border-color: var(--approved); background: var(--approved-fill); color: inherit; box-shadow: 0 0 0 1px var(--approved); }

.typed { height: 3.25rem; font-family: var(--font-syllabary); font-size: 1.6rem; }
.preview { margin: 0; color: var(--muted-foreground); }
.preview span { color: var(--foreground); font-size: 1.6rem; }

.keyboard { --gap: 0.5rem; }
.keyboard [lang="chr"] { font-size: 1.1rem; }
.keyboard small { font-size: 0.65rem; }

/* The keyboard makes the form taller than a small screen, and its buttons should stay in reach. */
.answer footer { position: sticky; bottom: -1.5rem; margin-bottom: -1.5rem; padding-bottom: 1rem; background: var(--popover); }
.answer footer .danger { margin-inline-end: auto; }

.clash p { margin-block: 0.5rem; color: inherit; overflow-wrap: anywhere; }
.clash [lang="chr"] { font-size: 1.5rem; }

@media (width < 48rem) {
  .halves { grid-template-columns: minmax(0, 1fr); gap: 1rem; }
}
