h3 { margin: 0 0 0.6rem; font: 600 0.95rem var(--font-sans); }
ul { display: grid; gap: 0.6rem; margin: 0; padding: 0; list-style: none; }
li { margin: 0; padding-inline-start: 0.7rem; border-inline-start: 3px solid var(--border); color: var(--muted-foreground); overflow-wrap: anywhere; }
strong { color: var(--foreground); }
.old-tail { border-color: var(--judged-ink); }
.leaves-out { border-color: var(--destructive); }
