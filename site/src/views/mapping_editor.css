.mappings { display: flex; flex-wrap: wrap; gap: 0.5rem; margin: 0; padding: 0; list-style: none; }
.mappings li {
  display: flex;
  align-items: center;
  gap: 0.25rem;
  margin: 0;
  padding: 0.15rem 0.2rem 0.15rem 0.8rem;
  border: 1px solid var(--border);
  border-radius: 2rem;
  background: var(--desk);
  font-family: var(--font-heading);
  font-size: 1.15rem;
  overflow-wrap: anywhere;
}
.mappings button { border-radius: 50%; }

form { gap: 0.5rem; max-width: none; }
.fields { display: grid; grid-template-columns: minmax(0, 1fr) minmax(0, 1fr) auto; gap: 0.75rem; align-items: end; }
fieldset { display: grid; gap: 0.5rem; }
fieldset small { margin-inline-start: 0.25rem; color: var(--muted-foreground); }
