.toolbar select { width: auto; }

.handout { display: grid; grid-template-columns: minmax(0, 1fr); gap: 1.5rem; }
.handout > header { display: block; padding-bottom: 0.75rem; border-bottom: 3px double var(--primary); text-align: center; }
h2 { margin: 0; font-family: var(--font-heading); font-size: 1.9rem; overflow-wrap: anywhere; }
header p { margin: 0.2rem 0 0; }

.handout :global(.interlinear) { grid-template-columns: repeat(auto-fill, minmax(min(18rem, 100%), 1fr)); gap: 1.1rem 1.5rem; }
.handout :global(h3), .handout :global(.long) { grid-column: 1 / -1; }
.handout :global(.passage) { padding-inline-start: 1rem; border-inline-start: 2px solid var(--border); }

.key { display: block; padding-top: 0.75rem; border-top: 1px solid var(--border); color: var(--muted-foreground); font-size: 0.85rem; break-inside: avoid; }
.key:empty { display: none; }
.key p { margin: 0; }
u { text-decoration: underline 2px var(--approved); text-underline-offset: 0.25em; }

/* A blank keeps its word's width, and a marked word keeps its mark. */
.blank-syllabary :global(.approved .syllabary),
.blank-syllabary :global(.suggested .syllabary),
.blank-english :global(.english:not(:empty)) {
  position: relative;
  min-width: 100%;
  padding-inline-end: 1.5rem;
  visibility: hidden;
}
.blank-english :global(.english:not(:empty)) { padding-top: 0.6rem; }

.blank-syllabary :global(.approved .syllabary)::after,
.blank-syllabary :global(.suggested .syllabary)::after,
.blank-english :global(.english:not(:empty))::after {
  content: "";
  position: absolute;
  inset: auto 0 0;
  border-bottom: 1px solid var(--muted-foreground);
  visibility: visible;
}

@media screen {
  .toolbar, .alert, .handout { width: 100%; max-width: 52rem; margin-inline: auto; }
  .handout { padding: clamp(1rem, 5vw, 3.5rem); }
}
