.outline { container-type: inline-size; }

/* A name gets its room first. Marks and figures that don't fit beside it go on the next line. */
.entry, .title, .amounts { display: flex; flex-wrap: wrap; align-items: center; gap: 0 0.4rem; min-inline-size: 0; }
.entry { inline-size: 100%; padding-block: 0.15rem; }
.amounts { justify-content: end; margin-inline-start: auto; }
.amounts > .figure + .figure { min-inline-size: max(3.7rem, var(--digits) * 0.53rem); }

.heads {
  padding: 0 0.5rem 0.4rem;
  border-block-end: 1px solid var(--border);
  color: var(--muted-foreground);
  font-size: 0.78rem;
}

.title { column-gap: 0.5rem; }
.name { overflow-wrap: anywhere; white-space: normal; }
.is-pool { font-weight: 600; }
.badge { flex: none; padding-inline: 0.35rem; font-size: 0.72rem; }
.when-narrow { display: none; margin-inline-start: auto; }
.overruled { display: flex; flex: none; color: var(--warning); }
.judged { display: flex; flex: none; color: var(--judged-ink); }
.tree { max-block-size: 40rem; }
.tree :global([role="treeitem"]) { block-size: auto; min-block-size: 1.75rem; }
.figure { text-align: end; font-variant-numeric: tabular-nums; white-space: nowrap; }
.gap { display: flex; align-items: center; justify-content: end; gap: 0.2rem; inline-size: 7rem; padding-inline-start: 0.4rem; }
.gap .figure { inline-size: 2.9rem; font-size: 0.85em; }

.track {
  position: relative;
  flex: 1;
  block-size: 1.1rem;
  background: linear-gradient(var(--input), var(--input)) center / 1px 100% no-repeat;
}

.bar { position: absolute; inset-block: 0.3rem; left: 50%; background: var(--pooled); opacity: 0.45; }
.bar.is-below { left: auto; right: 50%; }
.is-pool .bar { opacity: 1; }
.footnote { margin-block-start: 0.6rem; }

@media (pointer: coarse) {
  .tree :global([role="treeitem"]) { min-block-size: 2.5rem; }
}

/* Names matter most, so the bars give way to long figures, and the figures to a phone. */
@container (26rem <= width < 38rem) {
  .has-long-figures .gap { inline-size: 4.1rem; }
  .has-long-figures .track { display: none; }
}

@container (width < 26rem) {
  .gap { inline-size: 6.4rem; }
  .amounts > .figure, .when-wide { display: none; }
  .when-narrow { display: block; }
}
