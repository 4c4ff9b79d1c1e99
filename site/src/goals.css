.goals { display: flex; flex-wrap: wrap; align-items: center; justify-content: space-between; min-height: 1.75rem }

ul { display: flex; gap: 0.75rem; margin: 0; padding: 0; list-style: none }
li { display: flex; align-items: center; gap: 0.25rem; margin: 0; font-size: 0.85rem; font-weight: 600 }

button:disabled { opacity: 1 }

.stars, .star { display: inline-flex }
.star { color: light-dark(#a79f86, #76806d) }
.star > :global(svg) { width: 1.2em; height: 1.2em }
.earned { color: light-dark(#c4880a, #f2b632) }
.earned > :global(svg) { fill: var(--held) }
