hgroup { min-width: 0; overflow-wrap: anywhere }

.byline { color: var(--muted-foreground); font-size: 0.85em; overflow-wrap: anywhere }

.stage {
  --gap: 0.6rem;
  padding: 1.5rem;
  border-radius: var(--radius);
  background: var(--stage);
  color: var(--foreground);
}

.question {
  display: grid;
  grid-template-columns: 2.9rem minmax(0, 1fr) auto;
  column-gap: 0.9rem;
  padding-block: 1rem;
  border-bottom: 1px solid var(--border);
}
.question > .weight { grid-area: 2 / 2; margin-top: 0.3rem }
.text { margin-bottom: 0.15rem; font-size: 1.05rem; font-weight: 500; line-height: 1.4; overflow-wrap: anywhere }
.actions { grid-area: 1 / 3 / 3; align-self: center; display: flex; align-items: center; gap: 0.3rem }

.position {
  display: grid;
  place-items: center;
  height: 1.6rem;
  border-radius: 1rem;
  background: var(--secondary);
  color: var(--muted-foreground);
  font-size: 0.8rem;
  font-weight: 650;
}
.position.next { background: var(--primary); color: var(--primary-foreground) }

.weight { display: flex; align-items: center; gap: 0 0.8em; color: var(--muted-foreground); font-size: 0.85em }
.weight p { flex: 0 0 10em; white-space: nowrap }
.weight strong { color: var(--foreground) }

.bar { position: relative; flex: 1; max-width: 18em; height: 0.55em; border-radius: 1em; background: var(--secondary) }
.bar span { position: absolute; inset-block: 0; border-radius: inherit }
.all { background: var(--served) }
.unserved { background: var(--unserved) }

.key { display: flex; flex-wrap: wrap; gap: 0.2em 1.4em; margin-top: 1em; color: var(--muted-foreground); font-size: 0.8em }
.key i { display: inline-block; width: 1.3em; height: 0.6em; margin-inline-end: 0.5em; border-radius: 1em }

@media (prefers-reduced-motion: no-preference) {
  .bar span { transition: width 0.6s }
}

@media (max-width: 40rem) {
  .question { column-gap: 0.6rem }
  .position + div { grid-column: 2 / 4 }
  .actions { grid-area: 2 / 3; margin-top: 0.4rem }
  .question > .weight { flex-flow: column-reverse; align-items: stretch; justify-content: center }
  .question > .weight > * { flex: none; max-width: 8rem }
}
