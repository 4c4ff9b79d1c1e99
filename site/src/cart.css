.cart { display: grid; grid-template-columns: repeat(var(--cart-columns, 4), minmax(0, 1fr)); gap: 0.375rem }

button {
  height: auto;
  padding: 0.2rem;
  border: 1px solid var(--rule);
  border-radius: 10px;
  background: var(--sheet);
  cursor: grab;
  touch-action: none;
}

button:hover { border-color: var(--primary) }
button.used { border-style: dashed; background: none }
button.used > :global(svg) { opacity: 0.25 }
button[aria-pressed="true"] { border-color: var(--held); box-shadow: 0 0 0 2px var(--held) }
button[aria-pressed="true"] > :global(svg) { opacity: 1 }

.dragged { position: fixed; z-index: 10; width: 8rem; translate: -50% -50%; pointer-events: none }
