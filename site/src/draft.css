.starts { display: grid; grid-template-columns: repeat(auto-fit, minmax(14rem, 1fr)); gap: 0.75rem }

.start {
  display: grid;
  grid-template: auto 1fr auto / minmax(0, 1fr);
  gap: 0.6rem;
  padding: 0.75rem;
  border: 1px solid var(--rule);
  border-radius: 12px;
  background: var(--sheet);
}

.start > :global(svg) { height: min(12rem, 20dvh) !important }
.start p { margin: 0 }

.side-length { display: flex; align-items: center; gap: 0.5rem; min-height: 2rem }
.side-length span { flex: 0 0 3rem }
.side-length input { flex: 1; min-width: 0 }
.side-length.out-of-reach { pointer-events: none }
.side-length strong { flex: 0 0 1.2rem; text-align: end }

.heading.draft-heading { align-items: center; gap: 0.75rem }
.draft-heading h2 { flex: none }
.draft-heading input { flex: 1; min-width: 0; background: var(--sheet) }

.section-count { display: flex; align-items: center; justify-content: space-between; font-size: 0.85rem; font-weight: 600 }

.sections { display: grid; grid-template-columns: repeat(auto-fill, minmax(5.6rem, 1fr)); gap: 0.4rem }

.sections label {
  display: flex;
  flex-wrap: wrap;
  align-items: center;
  justify-content: center;
  gap: 0 0.35rem;
  padding: 0.2rem 0.2rem 0.4rem;
  border: 1px dashed var(--rule);
  border-radius: 10px;
  font-size: 0.85rem;
  cursor: pointer;
}

.sections label > :global(svg) { max-height: 4.5rem; opacity: 0.35 }
.sections label:has(:checked) { border: 1px solid var(--primary); background: var(--sheet) }
.sections label:has(:checked) > :global(svg) { opacity: 1 }

.finish { display: flex; align-items: center; gap: 0.75rem; font-size: 0.85rem }
.finish button { flex: none; height: 2.6rem }
