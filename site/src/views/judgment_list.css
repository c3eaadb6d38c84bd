.judgments { display: grid; gap: 0.6rem; margin: 0; padding: 0; border: 0; }
h3 { margin: 0; font: 600 0.95rem var(--font-sans); }
ul { display: grid; gap: 0.4rem; margin: 0; padding: 0; list-style: none; }
li { margin: 0; padding-inline-start: 0.7rem; border-inline-start: 3px solid var(--judged-ink); overflow-wrap: anywhere; }
.is-unused { border-color: var(--border); color: var(--muted-foreground); }
.link { block-size: auto; max-inline-size: 100%; font-weight: 600; white-space: normal; overflow-wrap: anywhere; text-align: start; }
