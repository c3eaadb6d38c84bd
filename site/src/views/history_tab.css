.growth td { color: var(--pooled-ink); font-weight: 600; }
