h1:focus { outline: none; }

/* The preview can be long, and its buttons should stay in reach, under the page's own bar. */
.decision {
  position: sticky;
  top: 3.25rem;
  z-index: 3;
  padding-block: 0.5rem;
  border-bottom: 1px solid var(--border);
  background: var(--desk);
}
