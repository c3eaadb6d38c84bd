.detail { outline: none; container-type: inline-size; display: grid; grid-template-columns: minmax(0, 1fr); gap: 0.75rem; }
.detail > header { margin: 0; }
hgroup { display: flex; flex-wrap: wrap; align-items: baseline; gap: 0 0.75rem; min-inline-size: 0; overflow-wrap: anywhere; }
hgroup p { margin: 0; }
.tab-body { display: grid; grid-template-columns: minmax(0, 1fr); gap: 0.75rem; margin: 0; padding: 0; }
