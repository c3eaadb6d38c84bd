.summary {
  --pooled: #4cc3cc;
  --separate: #e5a94d;
  --faint: #b4ccce;
  display: grid;
  grid-template-columns: minmax(0, 1fr);
  gap: 0.7rem 2rem;
  padding: clamp(0.8rem, 2vw, 1.25rem);
  border-radius: 0.75rem;
  background: #10343a;
  color: #fff;
}

@media (width >= 60rem) {
  .summary { grid-template-columns: minmax(16rem, 3fr) minmax(0, 7fr); }
  .final { grid-row: span 2; align-self: center; }
}

p { margin: 0; }
h2 { color: var(--faint); font: 500 0.95rem var(--font-sans); }
.total { font: 600 clamp(2.2rem, 4vw, 3.4rem) / 1.15 var(--font-heading); font-variant-numeric: lining-nums; overflow-wrap: anywhere; }
.unfinished { margin-block: 0.2rem 0.4rem; color: #ffd58a; font-size: 0.9rem; }
.before { color: #d9d0ff; overflow-wrap: anywhere; }
.about, .miss, .trial-note { color: var(--faint); font-size: 0.85rem; }
.presets { display: grid; grid-template-columns: repeat(3, minmax(0, 1fr)); gap: 0.6rem; }

.preset {
  display: grid;
  grid-template-columns: minmax(0, 1fr);
  gap: 0.2rem;
  padding: 0.65rem 0.85rem;
  border: 1px solid #ffffff30;
  border-radius: 0.55rem;
  color: inherit;
  text-align: start;
}

.preset:hover { background: #ffffff12; }
.preset:focus-visible { outline: 2px solid #fff; outline-offset: 2px; }
.preset[aria-pressed="true"] { border-color: #fff; background: #ffffff1c; }
.preset[aria-pressed="true"] .title::after { content: " ✓" / ""; }
.title { font-size: 0.88rem; }
.amount { font-size: 1.35rem; font-weight: 600; overflow-wrap: anywhere; }
.meter { block-size: 0.35rem; border-radius: 1rem; background: #ffffff1f; overflow: hidden; }
.meter span { display: block; block-size: 100%; background: #fff; transition: width 0.3s; }
.preset-separate .meter span { background: var(--separate); }
.preset-pooled .meter span { background: var(--pooled); }
.trial-note, label { display: flex; flex-wrap: wrap; align-items: center; gap: 0.2rem 0.45rem; }
label { color: inherit; font: inherit; }
select { inline-size: auto; min-block-size: 1.8rem; padding-block: 0; border-color: #ffffff55; background-color: #10343a; color: #fff; font-size: inherit; }

@media (width < 40rem) {
  .presets { grid-template-columns: minmax(0, 1fr); }
  .preset { grid-template-columns: minmax(0, 1fr) auto; align-items: center; }
  .amount { grid-area: 1 / 2 / 4; padding-inline-start: 1rem; }
}
