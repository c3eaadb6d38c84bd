input { inline-size: 100%; min-inline-size: 3.5rem; block-size: 1.8rem; min-block-size: 0; padding: 0 0.35rem; border-radius: 3px; font-size: 0.82rem; text-align: end; }
input:focus-visible { outline-offset: -2px; }
.is-set:not([aria-invalid="true"]) { border-color: var(--judged-ink); background: var(--judged-soft); color: var(--judged-ink); font-weight: 600; }

/* A phone zooms in on a field with smaller type than this. */
@media (pointer: coarse) {
  input { min-inline-size: 4.2rem; block-size: 2.5rem; font-size: 16px; }
}
