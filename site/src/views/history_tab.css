.growth td { color: var(--pooled-ink); font-weight: 600; }
.growth .is-replaced { color: var(--muted-foreground); font-weight: 400; }
.chosen.chosen td { padding: 0; }
