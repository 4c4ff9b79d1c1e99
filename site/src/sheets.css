.sheet-of-hills, .sheet-of-notes { max-width: calc(100vw - 1.5rem); background: var(--paper) }
.sheet-of-hills { width: 62rem }
.sheet-of-notes { width: 42rem }

header { display: flex; flex-wrap: nowrap; align-items: center; justify-content: space-between }
h2 { margin: 0; font: 700 1.5rem var(--font-heading) }
