fieldset {
  display: grid;
  grid-template-columns: repeat(auto-fit, minmax(min(100%, 14rem), 1fr));
  gap: 0.5rem;
  min-width: 0;
  max-width: none;
  margin: 0;
  padding: 0;
  border: 0;
  overflow-wrap: anywhere;
  scroll-margin-block: 8rem;
}
p { margin: 0; }
legend { margin-bottom: 0.4rem; padding: 0; font-weight: 600; }

.option { align-items: start; margin: 0; padding: 0.75rem; border: 2px solid var(--border); border-radius: var(--radius); }
.option:has(:checked) { border-color: var(--approved); background: var(--approved-fill); }
.offered { display: grid; align-content: start; gap: 0.15rem; min-width: 0; }
.spelling { font-size: 1.75rem; }
.difference { font-family: var(--font-sans), var(--font-syllabary); }
input { scroll-margin-block: 8rem; }
