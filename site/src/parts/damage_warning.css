.damage { display: grid; gap: 0.6rem }
.damage > * { max-width: none; margin: 0 }
