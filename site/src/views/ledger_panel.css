.groups { display: flex; gap: 2px; margin: 0 0 1rem; padding: 0; overflow: hidden; border-radius: 0.4rem; list-style: none; }

.groups li {
  container-type: inline-size;
  flex-basis: 0;
  min-inline-size: 2px;
  block-size: 3.3rem;
  margin: 0;
  overflow: hidden;
  border-block-end: 4px solid var(--separate);
  background: var(--separate-soft);
  color: var(--separate-ink);
}

.groups .is-pooled { border-color: var(--pooled); background: var(--pooled-soft); color: var(--pooled-ink); }
.groups span { display: grid; padding: 0.35rem 0.5rem; font-size: 0.82rem; white-space: nowrap; }
.groups b { overflow: hidden; text-overflow: ellipsis; }

/* A sliver has no room for words, which its tooltip and the table both have. */
@container (width < 3.6rem) {
  .groups span { opacity: 0; }
}

.parts { display: grid; grid-template-columns: minmax(0, 1fr); gap: 1.25rem 2.5rem; align-items: start; }

.notes { display: grid; grid-template-columns: minmax(0, 1fr); gap: 1.25rem; }

@media (width >= 60rem) {
  .parts { grid-template-columns: minmax(0, 3fr) minmax(0, 2fr); }
}

.sum { display: flex; justify-content: space-between; gap: 1rem; margin: 0; padding-block-start: 0.6rem; }
.sum + .sum { padding: 0; }

@media (width < 32rem) {
  .postings :global(tr > :nth-child(3)) { display: none; }
}
