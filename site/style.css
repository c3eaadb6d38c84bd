@import "stet/look";

@palette { color: #0f6f78; gray: warm }

/* Pooled estimates are always teal, and separate ones always ochre. Judgment is violet. */
:root {
  --font-heading: "Iowan Old Style", "Palatino Linotype", Palatino, Georgia, "Liberation Serif", serif;
  --paper: light-dark(#f6f3ec, #141312);
  --pooled: light-dark(#0f7f88, #4cc3cc);
  --pooled-ink: light-dark(#0b656d, #7ad7de);
  --pooled-soft: light-dark(#dcf0f0, #123639);
  --separate: light-dark(#d48a1e, #e5a94d);
  --separate-ink: light-dark(#8a5407, #f0c077);
  --separate-soft: light-dark(#fbedd3, #3d2d12);
  --judged-ink: light-dark(#5a3fae, #c3b5fa);
  --judged-soft: light-dark(#ece7fb, #2c2547);
}

:root, body { background: var(--paper); }
h1, h2 { font-family: var(--font-heading); letter-spacing: 0; }

.page { max-inline-size: 90rem; margin-inline: auto; padding: 1rem clamp(0.6rem, 2vw, 1.75rem) 3rem; }
.page > main { display: grid; grid-template-columns: minmax(0, 1fr); gap: 1rem; }

.masthead { display: flex; flex-wrap: wrap; align-items: center; justify-content: space-between; gap: 0.6rem 1rem; margin-block-end: 1rem; }
.masthead hgroup { display: flex; flex-wrap: wrap; align-items: baseline; gap: 0 0.9rem; }
.masthead h1 { font-size: 1.65rem; }
.masthead p { margin: 0; color: var(--muted-foreground); }

.toolbar { --gap: 0.25rem; }
.book-popup { --popover-width: 13rem; padding: 0.3rem; }

.workspace { display: grid; grid-template-columns: minmax(0, 1fr); gap: 1rem; align-items: start; }

@media (width >= 70rem) {
  .workspace { grid-template-columns: minmax(33rem, 5fr) minmax(0, 6fr); }
}

.panel {
  padding: clamp(0.7rem, 2vw, 1.15rem);
  border: 1px solid var(--border);
  border-radius: 0.75rem;
  background: var(--card);
}

.panel > header { display: flex; align-items: center; justify-content: space-between; gap: 0.75rem; margin-block-end: 0.75rem; }
.panel h2 { margin: 0; font-size: 1.3rem; }

.pooled-ink { color: var(--pooled-ink); }
.separate-ink { color: var(--separate-ink); }
.badge.pooled-tag { background: var(--pooled-soft); color: var(--pooled-ink); }
.badge.separate-tag { background: var(--separate-soft); color: var(--separate-ink); }

/* These are shared by the tabs of the detail panel. */
.figures { display: flex; flex-wrap: wrap; gap: 0.4rem clamp(1rem, 4vw, 2.5rem); margin: 0; }
.figures dt { color: var(--muted-foreground); font-size: 0.82rem; }
.figures dd { margin: 0; font-size: 1.4rem; font-weight: 600; }
.pair { display: grid; grid-template-columns: repeat(auto-fit, minmax(min(17rem, 100%), 1fr)); gap: 1rem 1.5rem; }
.footnote { margin: 0; color: var(--muted-foreground); font-size: 0.85rem; }
.detail .alert { margin: 0; overflow-wrap: anywhere; }
.lone-field { display: grid; grid-template-columns: auto 5rem minmax(0, 1fr); align-items: center; gap: 0.6rem; overflow-wrap: anywhere; }
.lone-field > :first-child { font-size: 0.95rem; font-weight: 600; }

/* Stet's tables are made denser here, and take the color of the panel that they're in. */
.panel .tight table { inline-size: 100%; min-inline-size: 0; table-layout: auto; }

.panel .tight :is(th, td) {
  inline-size: auto;
  min-inline-size: 0;
  block-size: 2.1rem;
  padding: 0 0.6rem;
  background: var(--card);
}
