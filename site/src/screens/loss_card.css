.loss { --label-width: 16rem; break-inside: avoid }
.loss h2 .journal-title { font-size: 1.3rem }
strong { font-weight: 600 }

.stretches { display: grid; gap: 0.4rem }
.stretches > div { display: flex; flex-wrap: wrap; align-items: baseline; gap: 0.35rem }
.stretches dt { width: 8rem; margin: 0; color: var(--muted-foreground) }
.stretches dd { margin: 0 }

.stretch {
  padding: 0.1rem 0.55rem;
  border-radius: 0.3rem;
  background: var(--lost-wash);
  color: var(--lost);
  font-weight: 600;
  font-variant-numeric: tabular-nums;
}

.after { border-top: 1px solid var(--border) }

.notes { display: grid; gap: 0.3rem; padding: 0; color: var(--muted-foreground); list-style: none }
.notes:not(:has(li)) { display: none }
.notes li { display: flex; gap: 0.5rem; margin: 0 }
.notes li > :global(svg) { flex: none; margin-top: 0.15rem }
.notes strong { color: var(--foreground) }
