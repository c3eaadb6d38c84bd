.outline { container-type: inline-size; }

.entry {
  display: grid;
  grid-template-columns: minmax(0, 1fr) 4.9rem 4.4rem 7.6rem;
  align-items: center;
  gap: 0.4rem;
  inline-size: 100%;
}

.heads {
  padding: 0 0.5rem 0.4rem;
  border-block-end: 1px solid var(--border);
  color: var(--muted-foreground);
  font-size: 0.78rem;
}

.heads .gap { justify-content: end; }
.title { display: flex; align-items: center; gap: 0.5rem; min-inline-size: 0; }
.name { overflow: hidden; text-overflow: ellipsis; white-space: nowrap; }
.is-pool { font-weight: 600; }
.badge { flex: none; }
.figure { text-align: end; font-variant-numeric: tabular-nums; white-space: nowrap; }
.gap { display: flex; align-items: center; gap: 0.3rem; }
.gap .figure { inline-size: 3.3rem; font-size: 0.85em; }

.track {
  position: relative;
  flex: 1;
  block-size: 1.1rem;
  background: linear-gradient(var(--input), var(--input)) center / 1px 100% no-repeat;
}

.bar { position: absolute; inset-block: 0.3rem; left: 50%; background: var(--pooled); opacity: 0.45; }
.bar.is-below { left: auto; right: 50%; }
.is-pool .bar { opacity: 1; }
.footnote { margin-block-start: 0.6rem; }
