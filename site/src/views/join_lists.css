h2 { margin: 0; }
.none { padding-block: 0.75rem; color: var(--muted-foreground); }
[lang="chr"] { font-size: 1.5rem; }
li, .cell { overflow-wrap: anywhere; }
.cell label { align-items: center; }
.cell input { margin-block: 0; }
.lesson { display: block; }
.lesson details { margin: 0.25rem 0 0 1.6rem; padding: 0; border: 0; color: var(--muted-foreground); font-size: 0.9rem; }
.notes { white-space: pre-wrap; }
input { scroll-margin-block: 8rem; }
