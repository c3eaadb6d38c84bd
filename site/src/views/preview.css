.arrival { display: grid; grid-template-columns: minmax(0, 1fr); gap: 0.4rem; margin: 0; padding: 0; border: 0; }
header { display: flex; flex-wrap: wrap; align-items: center; gap: 0.6rem; }
.link { block-size: auto; max-inline-size: 100%; white-space: normal; overflow-wrap: anywhere; text-align: start; }
.link[aria-expanded="true"] { color: inherit; font-weight: 600; text-decoration: none; }
.alert { margin: 0; }
