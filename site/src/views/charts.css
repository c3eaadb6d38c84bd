figure { display: grid; align-content: start; gap: 0.25rem; margin: 0; min-inline-size: 0; }
figcaption { color: var(--foreground); font-size: 0.88rem; font-weight: 600; }
svg { inline-size: 100%; max-inline-size: 30rem; block-size: auto; overflow: visible; }
text { fill: var(--muted-foreground); font-size: 10.5px; }
.gridline { stroke: var(--border); }
.gridline.zero { stroke: var(--input); }
.target { fill: transparent; }
.column:is(:hover, :focus-visible) .target { fill: var(--secondary); opacity: 0.7; }
.separate { fill: var(--separate); background: var(--separate); }
.pooled { fill: var(--pooled); background: var(--pooled); }
.actual { stroke: var(--foreground); stroke-width: 2.5; stroke-linecap: round; background: var(--foreground); }

.series-0 { --series: light-dark(#d48a1e, #e5a94d); }
.series-1 { --series: light-dark(#7a68c9, #a99bf0); }
.series-2 { --series: light-dark(#6f9a35, #9cc765); }
.series-3 { --series: light-dark(#cc4f63, #f08a9a); }
.series-4 { --series: light-dark(#4a8fd6, #7db6f0); }
.series-5 { --series: light-dark(#96674a, #c59b80); }
.series-6 { --series: light-dark(#b85cb0, #e094d9); }
.whole { --series: var(--pooled); }

.curve { fill: none; stroke: var(--series); stroke-width: 1.8; stroke-linejoin: round; stroke-linecap: round; }
.curve.whole { stroke-width: 3.5; stroke-dasharray: 7 6; }
svg:has(.curve:is(:hover, :focus-visible)) .curve:not(:hover, :focus-visible) { opacity: 0.25; }

.legend { display: flex; flex-wrap: wrap; gap: 0 0.8rem; margin: 0; padding: 0; list-style: none; color: var(--muted-foreground); font-size: 0.8rem; }
.legend li { display: flex; align-items: center; gap: 0.35rem; margin: 0; overflow-wrap: anywhere; }
i { flex: none; inline-size: 0.7rem; block-size: 0.7rem; border-radius: 2px; }
i.actual, i.line { inline-size: 0.9rem; block-size: 2.5px; }
i.line { background: var(--series); }
i.whole { block-size: 4px; }
