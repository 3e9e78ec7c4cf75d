:is(.namesakes, .doubts) { display: grid; gap: 0.5rem }
:is(.namesakes, .doubts) > * { margin: 0 }
:is(.namesakes, .doubts, .skipped) ul { max-height: 12rem; overflow-y: auto; overflow-wrap: anywhere }
