.room { max-width: 50rem }

.share { display: flex; align-items: center; gap: 1rem; padding: 0.9rem 1rem; border-radius: var(--radius); background: var(--selected) }
.share p { color: var(--muted-foreground); font-size: 0.9rem }

.dial { display: grid; flex: none; place-items: center; width: 3.6rem; font-size: 1.25rem }
.dial > * { grid-area: 1 / 1 }
.dial svg { rotate: -90deg; fill: none; stroke: var(--served); stroke-width: 3.5 }
.dial .left { stroke: var(--unserved) }
