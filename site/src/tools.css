.hint { color: var(--muted-foreground); font-size: 0.85rem }
.hint.refused { color: light-dark(#b02d1c, #ff9d8d) }

.tools { display: grid; grid-template-columns: repeat(3, 1fr); gap: 0.375rem }

button { padding-inline: 0.4rem; gap: 0.35rem; background: var(--sheet); border-color: var(--rule) }
button:hover:enabled { border-color: var(--primary) }
