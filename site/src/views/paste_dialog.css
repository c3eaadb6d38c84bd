.paste-dialog { inline-size: min(68rem, 100vw - 1.5rem); max-inline-size: none; }
form { max-inline-size: none; }
.halves { display: grid; grid-template-columns: repeat(auto-fit, minmax(min(22rem, 100%), 1fr)); gap: 1rem 1.75rem; }
.fields, .result { display: grid; grid-template-columns: minmax(0, 1fr); align-content: start; gap: 0.75rem; }
.result { max-block-size: 28rem; overflow-y: auto; }
textarea { field-sizing: fixed; block-size: 14rem; font: 0.82rem / 1.45 var(--font-mono, monospace); tab-size: 8; white-space: pre; }
.row select { flex: 1; inline-size: auto; }
.pair-of-fields { display: grid; grid-template-columns: repeat(auto-fit, minmax(10rem, 1fr)); align-items: start; gap: 0.75rem; }
.picker { display: grid; grid-template-columns: minmax(0, 1fr); gap: 0.25rem; }
.alert { margin: 0; overflow-wrap: anywhere; }
.instructions { display: grid; gap: 0.5rem; margin: 0; color: var(--muted-foreground); }
.instructions code { white-space: nowrap; }
