@import "stet/look";

@palette { color: #27507a; gray: warm }

:root {
  --font-heading: "Iowan Old Style", "Palatino Linotype", Palatino, Georgia, "Liberation Serif", serif;
  --radius: 0.4rem;

  /* Each way of holding a journal has one color, wherever it's drawn. */
  --package: light-dark(#5b88bd, #6f9bd1);
  --shelf: light-dark(#d5a03f, #d3a650);
  --owned: light-dark(#2c6e55, #4fae89);
  --readable: light-dark(#4d5561, #aab1bc);
  --lost: light-dark(#bf3427, #f2796b);
  --lost-wash: light-dark(#fdeeea, #3a1f1c);
  --background: light-dark(#faf7f0, #191816);
  --sheet: light-dark(#ffffff, #22211e);
}

h1 { font-size: 2.1rem; font-weight: 600; letter-spacing: -0.01em; overflow-wrap: anywhere }
h2 { font: 600 1.35rem / 1.25 var(--font-heading) }
.brand { font-family: var(--font-heading); font-size: 1.15rem; line-height: 1 }
.spread { justify-content: space-between }

.sheet {
  display: grid;
  grid-template-columns: minmax(0, 1fr);
  align-content: start;
  gap: 1rem;
  padding: clamp(1rem, 2.5vw, 1.5rem);
  border: 1px solid var(--border);
  border-radius: 0.6rem;
  background: var(--sheet);
  box-shadow: 0 1px 2px rgb(60 45 20 / 6%);
}

.sheet > *, .sheet :is(h2, h3, p, ul, dl) { margin: 0 }
h2 .journal-title { font-size: 1.45rem }

.journal-title {
  color: inherit;
  font-family: var(--font-heading);
  font-size: 1.05rem;
  font-weight: 600;
  text-decoration: none;
}

a.journal-title:hover { text-decoration: underline }
.titles { display: grid; line-height: 1.3 }

.journal-table td.coverage { width: 58%; padding-block: 0 }
.journal-table .track { min-height: 3.2rem }

@media (width < 48rem) {
  .journal-table td.coverage { grid-column: 1 / -1; width: 100% }
  .journal-table .track { min-height: 1.8rem }
}

/* Between a phone and a laptop, the bar has room for just the screens' names. */
@media (48rem < width < 62rem) {
  .shell > header nav svg { display: none }
}

.tools { --gap: 0.1rem; flex-wrap: nowrap }
.pair { display: grid; grid-template-columns: 1fr 1fr; align-items: start; gap: 1rem }
.pair > * { margin: 0 }
.example-note { max-width: none; margin-top: 2rem; color: var(--muted-foreground); text-align: center }
