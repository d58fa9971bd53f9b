.room { max-width: 50rem }

.share { display: grid; grid-template-columns: auto 1fr; align-items: center; gap: 0.4rem 1rem; padding: 0.9rem 1rem; border-radius: var(--radius); background: var(--selected) }
.share p { color: var(--muted-foreground); font-size: 0.9rem }
.advice { grid-column: 1 / 3 }

.dial { display: grid; place-items: center; width: 3.6rem; font-size: 1.25rem }
.dial > * { grid-area: 1 / 1 }
.dial svg { rotate: -90deg; fill: none; stroke: var(--served); stroke-width: 3.5 }
.dial .left { stroke: var(--unserved) }
