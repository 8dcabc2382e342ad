/* The first three columns are wider, since some of their cells have two or three characters. */
.chart-grid { display: grid; grid-template-columns: 3fr 2fr 2fr 1.3fr 1.3fr 1.3fr; gap: 3px; }
.cell { display: flex; gap: 3px; min-width: 0; }

.cell :global(button) {
  display: flex;
  flex: 1;
  flex-direction: column;
  gap: 0;
  min-width: 0;
  height: auto;
  min-height: 0;
  padding: 0.15rem 0;
  border-color: var(--border);
  line-height: 1.15;
  white-space: normal;
}
.cell :global(small) { color: var(--muted-foreground); font-weight: 400; }
