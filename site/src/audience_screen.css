.audience { max-width: 50rem }

.share { display: grid; grid-template-columns: auto 1fr; align-items: center; gap: 0 1rem; padding: 0.9rem 1rem; border-radius: var(--radius); background: var(--selected) }
.share p { color: var(--muted-foreground); font-size: 0.9rem }
.advice { grid-column: 2 }

.dial { display: grid; grid-row: span 2; place-items: center; width: 3.6rem; font-size: 1.25rem }
.dial > * { grid-area: 1 / 1 }
.dial svg { rotate: -90deg; fill: none; stroke: var(--served); stroke-width: 3.5 }
.dial .left { stroke: var(--unserved) }

/* On a phone, all that's above the queue is compact, so that its head is in the first screenful. */
@media (max-width: 40rem) {
  .audience { padding-top: 0.75rem }
  .audience > :global(*) { margin-block: 0 0.75rem }
  .audience :global(h1) { font-size: 1.2rem }
  .audience :global(.stage) { --gap: 0.35em; padding: 0.9rem 1rem; font-size: 0.9rem }
  .audience :global(.stage .headline) { font-size: 1.2rem }
  .audience :global(.stage.long .headline) { font-size: 1rem }

  .share { gap: 0.3rem 0.7rem; padding-block: 0.6rem }
  .share p { font-size: 0.82rem; line-height: 1.35 }
  .advice { grid-column: span 2 }
  .dial { grid-row: auto; width: 2.8rem; font-size: 1rem }
}
