.hills { display: grid; grid-template-columns: repeat(4, minmax(0, 1fr)); gap: 0.75rem }

.hill-card {
  display: grid;
  grid-template-columns: minmax(0, 1fr);
  gap: 0.25rem;
  height: auto;
  padding: 0.5rem;
  border: 1px solid var(--rule);
  border-radius: 12px;
  background: var(--sheet);
  text-align: start;
}

.hill-card:hover { border-color: var(--primary) }
.hill-card[aria-current="true"] { border-color: var(--held); box-shadow: 0 0 0 2px var(--held) }
.hill-card > :global(svg) { aspect-ratio: 18 / 13 }
.hill-card strong { font: 700 1.05rem var(--font-heading); white-space: normal; overflow-wrap: anywhere }
.record { display: flex; flex-wrap: wrap; align-items: center; justify-content: space-between }

.own { display: grid; gap: 0.75rem; padding-top: 0.9rem; border-top: 1px solid var(--rule); outline: none }
.own header { display: flex; align-items: center; justify-content: space-between; gap: 0.75rem }
.own header button { flex: none }
.own h3 { margin: 0; font: 700 1.25rem var(--font-heading) }

.draft-card { align-self: start; border-style: dashed }
.own-hill { display: grid; grid-template: 1fr auto / minmax(0, 1fr); gap: 0.15rem }
.actions { display: flex; flex-wrap: wrap; justify-content: space-between }

@media (width < 44rem) {
  .hills { grid-template-columns: repeat(2, minmax(0, 1fr)) }
}
