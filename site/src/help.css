.legend {
  display: flex;
  flex-wrap: wrap;
  justify-content: center;
  gap: 0.4rem 1.1rem;
  margin: 0.9rem 0 0;
  padding: 0;
  color: var(--muted-foreground);
  font-size: 0.85rem;
  list-style: none;
}

.legend li { display: flex; align-items: center; gap: 0.4rem; margin: 0 }
.legend :global(svg) { width: 1.7rem; height: 1.7rem; border-radius: 5px }

.help { display: grid; gap: 0.75rem }
.help > * { margin: 0 }
.help h3 { font: 700 1.15rem var(--font-heading) }
.help :global(dl) { display: block; columns: 15rem; column-gap: 2rem; font-size: 0.9rem }
.help :global(dl > div) { break-inside: avoid }

.joints { display: grid; grid-template-columns: repeat(2, minmax(0, 12rem)); justify-content: center; gap: 1.5rem }
figure { margin: 0 }
figcaption { margin-top: 0.3rem; font-size: 0.85rem; text-align: center }
