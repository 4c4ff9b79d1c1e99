.sheet-of-hills, .sheet-of-notes { max-width: calc(100vw - 1.5rem); background: var(--paper) }
.sheet-of-hills { width: 62rem }
.sheet-of-notes { width: 42rem }

header { display: flex; align-items: center; justify-content: space-between }
h2 { margin: 0; font: 700 1.5rem var(--font-heading) }

.hills { display: grid; grid-template-columns: repeat(4, 1fr); gap: 0.75rem }

.hill-card {
  display: grid;
  grid-template-columns: minmax(0, 1fr);
  gap: 0.25rem;
  height: auto;
  padding: 0.5rem;
  border: 1px solid var(--rule);
  border-radius: 12px;
  background: var(--sheet);
  text-align: start;
}

.hill-card:hover { border-color: var(--primary) }
.hill-card[aria-current="true"] { border-color: var(--held); box-shadow: 0 0 0 2px var(--held) }
.hill-card > :global(svg) { aspect-ratio: 18 / 13 }
.hill-card strong { font: 700 1.05rem var(--font-heading) }
.record { display: flex; align-items: center; justify-content: space-between }

@media (width < 44rem) {
  .hills { grid-template-columns: repeat(2, 1fr) }
}
