.help { inline-size: min(42rem, 100vw - 1.5rem); max-inline-size: none; }
h2 { outline: none; }
dl { display: block; }
dt { margin-block-start: 0.8rem; color: var(--pooled-ink); font-size: inherit; font-weight: 600; }
dd { margin: 0.1rem 0 0; }
footer { display: flex; justify-content: end; }
