.ask { display: grid; gap: 0.8rem; max-width: 50rem; margin-inline: auto; padding-block: 1rem; text-align: center }
.ask > * { max-width: none; margin: 0 }
.ask h1 label { display: block; font: inherit; font-size: clamp(2rem, 5vw, 2.8rem) }

#citation {
  width: 100%;
  height: 3.2rem;
  background-color: var(--sheet);
  box-shadow: 0 2px 10px rgb(60 45 20 / 8%);
  font-size: 1.05rem;
}

.examples { display: flex; flex-wrap: wrap; align-items: center; justify-content: center; gap: 0.5rem }
.examples button, .suggestions button { border-radius: 1rem }
.suggestions.is-centered { justify-content: center }
.suggestions button { height: auto; max-width: 100%; padding-block: 0.25rem; white-space: normal; overflow-wrap: anywhere }
