.starts { display: grid; grid-template-columns: repeat(auto-fit, minmax(14rem, 1fr)); gap: 0.75rem }

.start {
  display: grid;
  grid-template: auto 1fr auto / minmax(0, 1fr);
  gap: 0.6rem;
  padding: 0.75rem;
  border: 1px solid var(--rule);
  border-radius: 12px;
  background: var(--sheet);
}

.start > :global(svg) { height: min(12rem, 20dvh) !important }
.start p { margin: 0; overflow-wrap: anywhere }

.side-length { grid-template-columns: 3.2rem minmax(0, 1fr) 1.3rem; align-items: center; min-height: 2rem }
.side-length strong { text-align: end }

.heading.draft-heading { align-items: center; gap: 0.75rem }
.draft-heading h2 { flex: none }
.draft-heading input { flex: 1; min-width: 0; background: var(--sheet) }
