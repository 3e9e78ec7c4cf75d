.planner { display: grid; grid-template-columns: 21rem minmax(0, 1fr); align-items: start; gap: 1.5rem }
.choices, .outcome { display: grid; grid-template-columns: minmax(0, 1fr); gap: 0.5rem }
.outcome { gap: 1rem }

.choice {
  display: grid;
  grid-template-columns: auto minmax(0, 1fr) auto;
  align-items: center;
  gap: 0.15rem 0.6rem;
  margin: 0;
  padding: 0.75rem 0.9rem;
  border: 1px solid var(--border);
  border-radius: 0.6rem;
  background: var(--sheet);
  cursor: pointer;
  transition: background-color 120ms, border-color 120ms;
}

.choice:hover { border-color: var(--muted-foreground) }
.choice.is-ticked { border-color: var(--lost); background: var(--lost-wash) }
.choice input { grid-area: 1 / 1; margin: 0 }
.choice strong { grid-area: 1 / 2; font-weight: 600; overflow-wrap: anywhere }
.price { grid-area: 1 / 3; font-variant-numeric: tabular-nums }
.stake { grid-area: 2 / 2 / auto / -1; margin: 0; color: var(--muted-foreground) }
.stake.is-free { color: var(--owned); font-weight: 600 }

#spared { scroll-margin-bottom: calc(var(--look-bars) + 1rem) }
#spared p { margin: 0 0 0.5rem; overflow-wrap: anywhere }

.summary {
  display: grid;
  grid-template-columns: repeat(3, minmax(0, 1fr));
  gap: 1px;
  overflow: hidden;
  margin: 0;
  border: 1px solid var(--border);
  border-radius: 0.6rem;
  background: var(--border);
}

.summary > div { display: block; padding: 0.9rem 1.2rem; background: var(--sheet) }
.summary :is(dt, dd) { margin: 0; color: var(--muted-foreground) }
.summary .figure { color: var(--foreground); font: 600 1.6rem / 1.35 var(--font-heading) }
.saving .figure { color: var(--owned) }
.losing .figure { color: var(--lost) }

@media screen and (width >= 60rem) {
  .choices { position: sticky; top: 4.5rem; overflow-y: auto; max-height: calc(100dvh - 5.5rem) }
}

@media (width < 60rem) {
  .planner { grid-template-columns: minmax(0, 1fr) }
}

@media (width < 44rem) {
  .summary { grid-template-columns: minmax(0, 1fr) }
}

@media print {
  .choice:not(.is-ticked), button { display: none }
}
