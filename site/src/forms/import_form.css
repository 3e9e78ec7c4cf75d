.namesakes { display: grid; gap: 0.5rem }
.namesakes > * { margin: 0 }
.namesakes ul { max-height: 12rem; overflow-y: auto; overflow-wrap: anywhere }
