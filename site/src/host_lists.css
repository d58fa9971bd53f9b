.lectern { display: block; min-width: 0; margin: 0; padding: 0; border: 0 }

/* The button is at the top, so that it stays put when the words beside it change. */
.one-press { display: flex; flex-wrap: wrap; align-items: baseline; gap: 0.6em 1em; margin-top: 0.4em; padding-top: 1em; border-top: 1px solid var(--border) }
.one-press p { flex: 1 1 14em; min-width: 0; overflow-wrap: anywhere }
.one-press strong { color: var(--primary-text) }
