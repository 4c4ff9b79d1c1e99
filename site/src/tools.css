.hint { color: var(--muted-foreground); font-size: 0.85rem }
.hint.refused { color: var(--alarm-text) }

.tools { display: grid; grid-template-columns: repeat(3, 1fr); gap: 0.375rem }

button { padding-inline: 0.4rem; gap: 0.35rem; background: var(--sheet); border: 1px solid var(--rule) }
button:hover:enabled { border-color: var(--primary) }

@media (width < 34rem) {
  .tools { grid-template-columns: repeat(6, minmax(0, 1fr)) }
  button { flex-direction: column; gap: 0.1rem; height: 3.1rem; padding: 0; font-size: 0.72rem }
}

@media (width < 22rem) {
  .tools { grid-template-columns: repeat(3, minmax(0, 1fr)) }
}
