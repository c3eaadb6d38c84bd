.example-note { display: flex; align-items: baseline; gap: 0.6rem; margin: -0.4rem 0 -0.3rem; font-size: 0.9rem; overflow-wrap: anywhere; }
.badge { flex: none; }
.empty-book { display: grid; justify-items: center; gap: 0.9rem; padding-block: 4rem; text-align: center; }
.empty-book p { max-inline-size: 28rem; margin: 0; color: var(--muted-foreground); }
rect { fill: none; stroke: var(--border); }
.known { fill: var(--pooled-soft); stroke: none; }
.latest { fill: var(--pooled); stroke: none; }
