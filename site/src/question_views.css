hgroup { min-width: 0; overflow-wrap: anywhere }
hgroup p { margin-top: 0.4em }

.byline { color: var(--muted-foreground); font-size: 0.85em; overflow-wrap: anywhere }
.times-asked { color: var(--primary-text); font-weight: 600; white-space: nowrap }
.opener { gap: 0.1em; font-size: inherit; text-decoration: none }

.repeats { display: grid; grid-template-columns: minmax(0, 1fr); gap: 0.6em; margin-block: 0.5em; padding-inline-start: 0.8em; border-inline-start: 2px solid var(--served); list-style: none }
.repeats li { display: flex; align-items: center; justify-content: space-between; gap: 0.6em; margin: 0; overflow-wrap: anywhere }
.repeats div { min-width: 0 }
.repeats :global(button) { flex: none }

.stage {
  --gap: 0.6em;
  padding: 1.5em;
  border-radius: var(--radius);
  background: var(--stage);
  color: var(--foreground);
}

.forecast { margin-bottom: 0.6em }
.forecast strong { color: var(--primary-text) }

.question {
  display: grid;
  grid-template-columns: 2.9em minmax(0, 1fr) auto;
  column-gap: 0.9em;
  padding-block: 1em;
  border-bottom: 1px solid var(--border);
}
.question > .weight { grid-area: 2 / 2; margin-top: 0.3em }
.question :global(.text) { margin-bottom: 0.15em; font-size: 1.05em; font-weight: 500; line-height: 1.4; overflow-wrap: anywhere }
.actions { grid-area: 1 / 3 / 3; align-self: center; display: flex; align-items: center; gap: 0.3em }

.position {
  display: grid;
  place-items: center;
  height: 2em;
  border-radius: 1em;
  background: var(--secondary);
  color: var(--muted-foreground);
  font-size: 0.8em;
  font-weight: 650;
}
.position.next { background: var(--primary); color: var(--primary-foreground) }

.weight { display: flex; align-items: center; gap: 0 0.8em; color: var(--muted-foreground); font-size: 0.85em }
.weight p { flex: 0 0 10em; white-space: nowrap }
.weight strong { color: var(--foreground) }

.bar { position: relative; flex: 1; max-width: 18em; height: 0.55em; border-radius: 1em; background: var(--secondary) }
.bar span { position: absolute; inset-block: 0; border-radius: inherit }
.all { background: var(--served) }
.unserved { background: var(--unserved) }

.key { display: flex; flex-wrap: wrap; gap: 0.2em 1.4em; margin-top: 1em; color: var(--muted-foreground); font-size: 0.8em }
.key i { display: inline-block; width: 1.3em; height: 0.6em; margin-inline-end: 0.5em; border-radius: 1em }

@media (prefers-reduced-motion: no-preference) {
  .bar span { transition: width 0.6s }
}

@media (max-width: 40rem) {
  .question { column-gap: 0.6em }
  .position + div { grid-column: 2 / 4 }
  .actions { grid-area: 2 / 3; margin-top: 0.4em }
  .question > .weight { flex-flow: column-reverse; align-items: stretch; justify-content: center }
  .question > .weight > * { flex: none; max-width: 8em }
}
