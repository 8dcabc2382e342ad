h2 { margin: 0; }
[lang="chr"] { font-size: 1.5rem; }
li { overflow-wrap: anywhere; }
.lesson { display: block; }
.lesson details { margin: 0.25rem 0 0 1.6rem; padding: 0; border: 0; color: var(--muted-foreground); font-size: 0.9rem; }
.notes { white-space: pre-wrap; }
