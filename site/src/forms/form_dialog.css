.form { width: min(34rem, 100vw - 1.5rem) }
footer { justify-content: end }
.remove { margin-inline-end: auto }
