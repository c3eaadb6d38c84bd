.outline { container-type: inline-size; }

.entry {
  display: grid;
  grid-template-columns: minmax(0, 1fr) repeat(2, max(3.7rem, var(--digits) * 0.53rem)) 7rem;
  align-items: center;
  gap: 0.4rem;
  inline-size: 100%;
}

.heads {
  padding: 0 0.5rem 0.4rem;
  border-block-end: 1px solid var(--border);
  color: var(--muted-foreground);
  font-size: 0.78rem;
}

.title { display: flex; align-items: center; gap: 0.5rem; min-inline-size: 0; }
.name { overflow: hidden; text-overflow: ellipsis; white-space: nowrap; }
.is-pool { font-weight: 600; }
.badge { flex: none; padding-inline: 0.35rem; font-size: 0.72rem; }
.heads .figure { justify-self: end; }
.when-narrow { display: none; }
.overruled { display: flex; flex: none; color: var(--warning); }
.judged { display: flex; flex: none; color: var(--judged-ink); }
.tree { max-block-size: 40rem; }
.figure { text-align: end; font-variant-numeric: tabular-nums; white-space: nowrap; }
.gap { display: flex; align-items: center; justify-content: end; gap: 0.2rem; padding-inline-start: 0.4rem; }
.gap .figure { inline-size: 2.9rem; font-size: 0.85em; }

.track {
  position: relative;
  flex: 1;
  block-size: 1.1rem;
  background: linear-gradient(var(--input), var(--input)) center / 1px 100% no-repeat;
}

.bar { position: absolute; inset-block: 0.3rem; left: 50%; background: var(--pooled); opacity: 0.45; }
.bar.is-below { left: auto; right: 50%; }
.is-pool .bar { opacity: 1; }
.footnote { margin-block-start: 0.6rem; }

/* Names matter most, so the bars give way to long figures, and the figures to a phone. */
@container (26rem <= width < 38rem) {
  .has-long-figures .entry { grid-template-columns: minmax(0, 1fr) repeat(2, calc(var(--digits) * 0.53rem)) 4.1rem; }
  .has-long-figures .track { display: none; }
}

@container (width < 26rem) {
  .entry { grid-template-columns: minmax(0, 1fr) 6.4rem; }
  .entry > .figure, .heads > :not(.gap) { display: none; }
  .heads, .when-narrow { display: block; }
  .when-wide { display: none; }
}
