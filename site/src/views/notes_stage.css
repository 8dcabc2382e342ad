.workbench { display: grid; grid-template-columns: minmax(0, 5fr) minmax(0, 6fr); gap: 2rem; align-items: start; }

.workbench > :first-child { position: sticky; top: 4.5rem; }

.details { display: grid; grid-template-columns: minmax(0, 2fr) minmax(0, 1fr); gap: 0.75rem; }
.notes { min-height: 19rem; max-height: 55vh; font-family: var(--font-heading); font-size: 1.15rem; line-height: 1.55; }
.tips { margin: 0; padding-inline-start: 1.1rem; color: var(--muted-foreground); font-size: 0.875rem; }

.progress { display: grid; gap: 0.5rem; }
.legend { display: flex; flex-wrap: wrap; gap: 0.2rem 1.25rem; margin: 0; padding: 0; list-style: none; font-size: 0.9rem; }
.legend li { margin: 0; }
.legend li::before { content: ""; display: inline-block; width: 0.65em; height: 0.65em; margin-inline-end: 0.45em; border-radius: 50%; background: var(--tone); }
.bar { display: flex; height: 6px; overflow: hidden; border-radius: 3px; background: var(--muted); }
.bar span { background: var(--tone); transition: flex-grow 0.3s; }
.approved { --tone: var(--approved); }
.suggested { --tone: var(--suggested); }
.undecided { --tone: var(--undecided); }

@media (width < 52rem) {
  .workbench { grid-template-columns: minmax(0, 1fr); }
  .workbench > :first-child { position: static; }
  .notes { min-height: 10rem; max-height: 40vh; }
}
