h1:focus { outline: none; }

/* The preview can be long, and its buttons should stay in reach. */
.decision {
  position: sticky;
  bottom: 0;
  z-index: 3;
  padding-block: 0.75rem;
  border-top: 1px solid var(--border);
  background: var(--desk);
}
