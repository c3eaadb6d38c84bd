.fits { display: grid; grid-template-columns: minmax(0, 1fr); align-content: start; gap: 0.4rem; }
h3 { margin: 0; font: 600 0.88rem / 1.5 var(--font-sans); }
.tight { max-block-size: 16rem; }
.link { color: inherit; text-decoration-color: var(--border); }
