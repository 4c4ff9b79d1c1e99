.hint { color: var(--muted-foreground); font-size: 0.85rem }
.hint.refused { color: var(--alarm-text) }

.tools { display: grid; grid-template-columns: repeat(3, 1fr); gap: 0.375rem }

button { padding-inline: 0.4rem; gap: 0.35rem; background: var(--sheet); border: 1px solid var(--rule) }
button:hover:enabled { border-color: var(--primary) }
