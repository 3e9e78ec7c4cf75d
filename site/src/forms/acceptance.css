.exposed { display: grid; gap: 0.25rem }
.exposed > p { margin: 0 }
