@import "stet/look";

/* River clay on warm paper. The build works out the page's other colors from this one. */
@palette { color: #9a3b1e; gray: warm }

:root {
  --font-size: 16px;
  --font-heading: "Charis SIL", "Noto Serif", Cambria, "Times New Roman", "Liberation Serif", serif;
  --font-syllabary: "Noto Sans Cherokee", "Plantagenet Cherokee", Gadugi, "Aboriginal Serif", serif;

  --desk: light-dark(#f8f3ea, #17130f);
  --approved: light-dark(#2c7350, #6cc497);
  --approved-fill: light-dark(#e7f3ea, #17301f);
  --suggested: light-dark(#b3a899, #7c7265);
  --undecided: light-dark(#c47d0a, #e0a53c);
  --undecided-text: light-dark(#85520a, #f0c270);
  --undecided-fill: light-dark(#fdf3d8, #35290f);
}

[lang="chr"] { font-family: var(--font-syllabary); font-weight: 400; }

h1 { font-size: 2rem; }
main.flow { max-width: 76rem; }

.toolbar { display: flex; flex-wrap: wrap; align-items: center; gap: 0.75rem 1.25rem; }
.toolbar .end { margin-inline-start: auto; }

.logo {
  display: grid;
  place-items: center;
  flex: none;
  width: 2rem;
  height: 2rem;
  border-radius: 50%;
  background: var(--primary);
  color: var(--primary-foreground);
  font-size: 1.15rem;
}

@media screen {
  body, .shell { background: var(--desk); }

  .paper {
    padding: clamp(1rem, 3vw, 2rem);
    border: 1px solid var(--border);
    border-radius: var(--radius);
    --background: var(--card);
    background: var(--card);
    box-shadow: 0 1px 2px #0000000d, 0 8px 24px #3a20000d;
  }
}

@media print {
  .screen-only { display: none !important; }
}
