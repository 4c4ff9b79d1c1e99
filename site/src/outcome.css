.send { height: 3rem; font-size: 1.05rem }
.send > svg { width: 2.6rem; height: 2.6rem; padding: 0.2rem; border-radius: 50%; background: #cfe0a4 }

.outcome {
  display: grid;
  gap: 0.4rem;
  padding: 0.75rem 0.9rem;
  border: 1px solid var(--rule);
  border-radius: 10px;
  background: var(--sheet);
  font-size: 0.9rem;
}

/* The look dims whatever is busy, but the count should be read as it climbs. */
.outcome[aria-busy="true"] { opacity: 1 }

.outcome button { padding-block: 0.25rem; white-space: normal; overflow-wrap: anywhere }

h3 { margin: 0; font: 700 1.15rem var(--font-heading) }
.fault { color: var(--alarm-text) }
.score { display: flex; align-items: center; justify-content: space-between; font-size: 1.15rem }
.score strong { font-size: 2.2rem; line-height: 1; color: var(--primary-text) }
.sum { color: var(--muted-foreground) }

ol { display: grid; gap: 0.25rem; margin: 0; padding: 0; list-style: none; counter-reset: leak }
li { display: flex; gap: 0.5rem; margin: 0; counter-increment: leak }

li::before {
  content: counter(leak);
  flex: 0 0 1.3rem;
  height: 1.3rem;
  border-radius: 50%;
  background: var(--alarm);
  color: #fff;
  font-size: 0.75rem;
  font-weight: 700;
  line-height: 1.3rem;
  text-align: center;
}
