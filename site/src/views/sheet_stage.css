/* Everything on the sheet is measured in em, so that it follows the chosen print size. */
.sheet { line-height: 1.3; overflow-wrap: anywhere; }
.sheet p { margin: 0; font-size: 1em; }
hgroup { margin-bottom: 0.8em; }
h2 { margin: 0; font-family: var(--font-heading); font-size: 1.5em; }

.question {
  display: flex;
  flex-wrap: wrap;
  gap: 0.5em 1.5em;
  padding-block: 0.9em;
  border-top: 2px solid var(--border);
  break-inside: avoid;
}
.question > * { flex: 1 1 11em; min-width: 0; }
h3 { margin: 0; font-family: var(--font-heading); font-size: 2em; line-height: 1.2; }
.sheet .meaning { font-size: 1.15em; }
.sheet .context { display: grid; margin-top: 0.5em; padding-inline-start: 0.6em; border-inline-start: 3px solid var(--border); font-family: var(--font-heading); }

.ballot { display: grid; align-content: start; gap: 0.4em; }
.prompt { font-weight: 600; }

.choice {
  display: flex;
  align-items: center;
  justify-content: start;
  gap: 0.6em;
  padding: 0.25em 0.6em;
  border: 2px solid var(--border);
  border-radius: var(--radius);
  font-size: 1em;
  text-align: start;
}
button.choice:hover, .chosen { border-color: var(--approved); background: var(--approved-fill); }
.box { display: grid; flex: none; place-items: center; width: 1.2em; height: 1.2em; border: 2px solid; border-radius: 4px; }
.chosen .box { border-color: var(--approved); background: var(--approved); color: var(--card); }
.spelled { display: flex; flex-wrap: wrap; align-items: baseline; gap: 0 0.6em; min-width: 0; }
.spelled [lang="chr"] { font-size: 2em; }
.spelled small { color: inherit; font-size: 1em; }

.other { justify-self: start; height: auto; padding: 0.4em 0.8em; font-size: 0.85em; white-space: normal; }
.blank { display: none; }

@media print {
  .question { border-color: black; }
  .choice { padding: 0; border: 0; }
  .blank { display: block; height: 3.2em; border-bottom: 2px dotted black; }
}
