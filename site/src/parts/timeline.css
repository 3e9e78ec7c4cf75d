.timeline {
  position: relative;
  display: grid;
  grid-template-columns: minmax(10rem, var(--label-width, 20rem)) minmax(0, 1fr);
  column-gap: 1.25rem;
}

.lane {
  display: grid;
  grid-column: 1 / -1;
  grid-template-columns: subgrid;
}

.lane-label {
  display: grid;
  align-content: center;
  padding-block: 0.35rem;
  font-size: 0.9rem;
  line-height: 1.3;
  overflow-wrap: anywhere;
}

.marks { position: absolute; z-index: 2; inset: 1.4rem 0 0; grid-column: -2 / -1; pointer-events: none }

.marks span {
  position: absolute;
  inset-block: 0;
  min-width: 3px;
  border-radius: 2px;
  outline: 1.5px solid var(--foreground);
  background: color-mix(in srgb, var(--foreground) 7%, transparent);
}

.ruler {
  position: relative;
  height: 1.4rem;
  color: var(--muted-foreground);
  font-size: 0.75rem;
  font-weight: 400;
  font-variant-numeric: tabular-nums;
}

.ruler span {
  position: absolute;
  inset-block: 0;
  padding-left: 0.25rem;
  border-left: 1px solid var(--border);
}

.track {
  position: relative;
  min-height: 2.1rem;
  background-image: linear-gradient(to right, var(--border) 1px, transparent 1px);
}

.bar {
  position: absolute;
  top: calc(50% - 0.45rem);
  height: 0.9rem;
  min-width: 1px;
  border-radius: 2px;
}

/* On a long axis a month is thinner than a pixel, and a gap must still be seen. */
.bar.ink-missing, .bar.ink-lost {
  z-index: 1;
  top: calc(50% - 0.65rem);
  height: 1.3rem;
  min-width: 4px;
}

.bar.ink-break_in_run { min-width: 3px; border-radius: 0; background: linear-gradient(var(--border) 0 0) center / 100% 2px no-repeat var(--sheet) }

.ink-package { background: var(--package) }
.ink-shelf { background: var(--shelf) }
.ink-readable { background: var(--readable) }
.ink-lost { background: var(--lost) }
.ink-canceled { background: var(--lost-wash); outline: 1px dashed var(--lost); outline-offset: -1px }
.ink-owned { background: var(--owned) }

.ink-withheld {
  background: repeating-linear-gradient(135deg, var(--package) 0 1px, transparent 1px 4px);
  box-shadow: inset 0 0 0 1px var(--package);
}

.ink-missing {
  background: repeating-linear-gradient(135deg, var(--lost) 0 1px, var(--lost-wash) 1px 5px);
  box-shadow: inset 0 0 0 1px var(--lost);
}

.bar, .swatch { print-color-adjust: exact }

.legend {
  display: flex;
  flex-wrap: wrap;
  gap: 0.3rem 1.1rem;
  margin: 0;
  padding: 0;
  color: var(--muted-foreground);
  font-size: 0.8rem;
  list-style: none;
}

.legend li { display: flex; align-items: center; gap: 0.4rem; margin: 0 }
.swatch { width: 1.1rem; height: 0.7rem; border-radius: 2px }

@media (width < 44rem) {
  .timeline { grid-template-columns: minmax(0, 1fr) }
  .lane-label { z-index: 3; padding-block: 0.4rem 0.15rem; background: var(--sheet) }
  .lane .track { min-height: 1.6rem }
  .ruler { font-size: 0.68rem }
}
