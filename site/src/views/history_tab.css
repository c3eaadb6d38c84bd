.growth td { color: var(--pooled-ink); font-weight: 600; }
.growth .is-replaced { color: var(--muted-foreground); font-weight: 400; }
.chosen.chosen td { padding: 0; }
.alert { margin: 0; overflow-wrap: anywhere; }
.lone-field { display: grid; grid-template-columns: auto 5rem minmax(0, 1fr); align-items: center; gap: 0.6rem; overflow-wrap: anywhere; }
