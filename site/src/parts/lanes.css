.holding { display: flex; align-items: center; gap: 0.6rem }
.holding > div { display: grid; flex: 1 }
.holding small { color: var(--muted-foreground); font-size: 0.76rem }
strong { font-weight: 600 }

.source-icon {
  display: grid;
  flex: none;
  place-items: center;
  width: 1.8rem;
  height: 1.8rem;
  border-radius: 50%;
  color: color-mix(in srgb, var(--tint) 75%, var(--foreground));
  background: color-mix(in srgb, var(--tint) 16%, transparent);
}

.source-package { --tint: var(--package) }
.source-shelf { --tint: var(--shelf) }
.source-owned { --tint: var(--owned) }

.is-canceled strong { color: var(--muted-foreground); text-decoration: line-through }
.is-canceled .source-icon { --tint: var(--lost) }

.sum-lane { border-top: 1px solid var(--border) }

.era {
  position: absolute;
  top: calc(50% - 0.75rem);
  overflow: hidden;
  padding-left: 0.4rem;
  border-left: 2px solid var(--muted-foreground);
  background: var(--muted);
  font: italic 0.9rem / 1.5rem var(--font-heading);
  text-overflow: ellipsis;
  white-space: nowrap;
}
