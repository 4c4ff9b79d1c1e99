.rack { container-type: inline-size }

.brushes {
  display: grid;
  grid-template-columns: repeat(9, minmax(0, 4.25rem));
  justify-content: center;
  gap: 0.375rem;
  margin-top: 0.6rem;
}

button {
  display: grid;
  justify-content: center;
  justify-items: center;
  gap: 0.1rem;
  height: auto;
  padding: 0.3rem 0 0.15rem;
  border: 1px solid var(--rule);
  border-radius: 10px;
  background: var(--sheet);
  font-size: 0.78rem;
}

button:hover { border-color: var(--primary) }
button[aria-pressed="true"] { border-color: var(--held); box-shadow: 0 0 0 2px var(--held) }
button > :global(svg) { width: 1.9rem; height: 1.9rem; border-radius: 6px; background: #a2c26c }

@media (width < 34rem) {
  .brushes { margin-top: 0 }
}

@container (width < 32rem) {
  .brushes { gap: 0.15rem }
  button { min-width: 0; font-size: 0.62rem; letter-spacing: -0.02em }
  button > :global(svg) { width: 1.6rem; height: 1.6rem }
}

@container (width < 22rem) {
  .brushes { grid-template-columns: repeat(5, minmax(0, 4.25rem)) }
}
