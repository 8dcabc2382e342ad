.chart [lang="chr"] { font-size: clamp(1.1rem, 3vw, 1.9rem); }
.chart small { font-size: clamp(0.6rem, 1.6vw, 0.85rem); overflow-wrap: anywhere; }
.chart button { padding-block: 0.35rem; }
.chart .changed { background: var(--primary); color: var(--primary-foreground); }
.chart .changed small { color: inherit; }

.specimen { color: var(--primary-text); font-size: 4rem; line-height: 1; text-align: center; }

@media screen and (width < 30rem) {
  .chart { padding: 0.4rem; }
}
