.verdict { display: grid; gap: 0.4rem; padding: 0.7rem 0.9rem; border-radius: 0.5rem; background: var(--secondary); }
.for-pooling { background: var(--pooled-soft); }
.for-pooling strong { color: var(--pooled-ink); }
.for-splitting { background: var(--separate-soft); }
.for-splitting strong { color: var(--separate-ink); }
.is-poor { background: var(--destructive-soft); }
.is-poor strong { color: var(--destructive); }
p { margin: 0; overflow-wrap: anywhere; }
.misfits { display: flex; flex-wrap: wrap; align-items: baseline; gap: 0 0.6rem; }
.home { justify-content: space-between; }
.effect { font-size: 0.9em; }
