h3 { margin: 0.4rem 0 -0.4rem; font: 600 0.95rem var(--font-sans); }
.scroller { overflow: auto; }
.ratios { inline-size: 100%; margin: 0; border-collapse: separate; border-spacing: 2px; font-size: 0.82rem; font-variant-numeric: tabular-nums; }
th, td { block-size: auto; border: 0; text-align: end; white-space: nowrap; }
th { padding: 0.14rem 0.35rem; color: var(--muted-foreground); font-size: inherit; font-weight: 500; }
th:first-child { position: sticky; inset-inline-start: 0; inline-size: 1%; background: var(--card); text-align: start; }
td { inline-size: 10%; padding: 0; }

button {
  display: block;
  inline-size: 100%;
  min-block-size: 1.6rem;
  padding: 0.14rem 0.35rem;
  border: 1px solid var(--border);
  border-radius: 3px;
  text-align: end;
  white-space: nowrap;
}

button:hover { background: var(--secondary); }
button:focus-visible { outline-offset: -2px; }
button[aria-pressed="true"] { border-color: var(--judged-ink); background: var(--judged-soft); color: var(--judged-ink); text-decoration: line-through; }
.is-picked { border: 1px dashed var(--judged-ink); color: var(--judged-ink); }
small { display: block; color: inherit; font-size: 0.72rem; font-weight: 600; }

/* Every row has room for a mark, so that none moves when the switch picks again. */
.is-picking button { block-size: 2.5rem; line-height: 1.2; }

@media (pointer: coarse) {
  button { min-block-size: 2.5rem; }
}
