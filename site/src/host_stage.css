.lectern { display: block; min-width: 0; margin: 0; padding: 0; border: 0 }

/* The button is at the top, so that it stays put when the words beside it change. Its place is kept while it's away. */
.one-press { display: flex; flex-wrap: wrap; align-items: start; gap: 0.35em 1em; min-height: 3.75em; margin-top: 0.4em; padding-top: 1em; border-top: 1px solid var(--border) }
.then { flex: 1 1 14em; min-width: 0; padding-top: 0.25em; overflow-wrap: anywhere }
.one-press strong { color: var(--primary-text) }
