header { display: flex; flex-wrap: wrap; align-items: end; justify-content: space-between; gap: 1rem }
header label { width: 11rem; margin: 0 }
.recognized { color: var(--muted-foreground) }

.verdict {
  --tint: var(--muted-foreground);
  display: flex;
  gap: 0.8rem;
  padding: 1rem 1.1rem;
  border-radius: var(--radius);
  background: color-mix(in srgb, var(--tint) 11%, var(--sheet));
}

.is-readable { --tint: var(--owned) }
.is-partly { --tint: var(--shelf) }
.is-unreadable { --tint: var(--lost) }

.verdict > :global(svg) { flex: none; width: 1.6rem; height: 1.6rem; color: var(--tint) }
.verdict > div { display: grid; flex: 1; gap: 0.3rem }
.verdict h3 { font-size: 1.25rem; line-height: 1.6rem }

.routes { display: flex; flex-wrap: wrap; gap: 0.6rem; padding: 0.4rem 0 0; list-style: none }
.routes:not(:has(li)) { display: none }

.routes li {
  display: flex;
  align-items: center;
  gap: 0.6rem;
  margin: 0;
  padding: 0.5rem 0.9rem 0.5rem 0.6rem;
  border: 1px solid var(--border);
  border-radius: var(--radius);
  line-height: 1.3;
}

.routes li div { display: grid }
.routes small { color: var(--muted-foreground) }
.routes .route { background: var(--sheet) }
.routes .wait { border: 1px dashed var(--muted-foreground); color: var(--muted-foreground) }
