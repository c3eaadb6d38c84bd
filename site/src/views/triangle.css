.scroller { overflow: auto; }
.triangle { inline-size: 100%; margin: 0; border-collapse: separate; border-spacing: 2px; font-size: 0.82rem; font-variant-numeric: tabular-nums; }
.triangle :global(th), .triangle :global(td) { block-size: auto; padding: 0.14rem 0.35rem; border: 0; border-radius: 3px; text-align: end; white-space: nowrap; }
.triangle :global(th) { color: var(--muted-foreground); font-size: inherit; font-weight: 500; }
.triangle :global(th:first-child) { position: sticky; inset-inline-start: 0; inline-size: 1%; background: var(--card); text-align: start; }
td { inline-size: 10%; }
.known { background: var(--secondary); }
.held-back { background: var(--foreground); color: var(--background); }
.projected { color: var(--muted-foreground); font-style: italic; }

.missing {
  background: repeating-linear-gradient(135deg, var(--destructive-soft) 0 3px, transparent 3px 6px);
  box-shadow: inset 0 0 0 1px color-mix(in srgb, var(--destructive) 30%, transparent);
  color: var(--destructive);
}

.key { display: flex; flex-wrap: wrap; gap: 0 0.9rem; margin: 0; padding: 0; list-style: none; color: var(--muted-foreground); font-size: 0.8rem; }
.key li { display: flex; align-items: center; gap: 0.35rem; margin: 0; }
i { inline-size: 1.1rem; block-size: 0.75rem; border-radius: 2px; }
