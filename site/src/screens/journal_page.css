.columns { --gap: 1.5rem }

.facts { display: grid; gap: 0.8rem }
.facts > div { display: block }
.facts dt { color: var(--muted-foreground) }
.facts dd { margin: 0; font-size: 1.05rem; font-weight: 600 }
