/* Sizes are in ems, which follow the window, so that the screen fills any projector. */
.projector { display: grid; grid-template-columns: minmax(0, 1fr); min-height: 100dvh; background: var(--stage); color: var(--foreground) }

main { display: flex; flex-direction: column; min-height: 0; padding: 1.3em 2.2em }
header { display: flex; flex-wrap: wrap; align-items: baseline; gap: 0 1em; overflow-wrap: anywhere }
.title { margin: 0; font-size: 1.25em }

.feature { display: grid; flex: 1; align-content: center; gap: 0.6em; padding-block: 0.6em }
.feature h2 { margin: 0; font-size: 1em }
.feature .headline { font-size: 2.5em; line-height: 1.15 }
.feature.long .headline { font-size: 1.7em }

.questions :global(.question) { padding-block: 0.6em; border-top: 1px solid #fff2; border-bottom: 0 }
.questions :global(.text) { overflow: hidden; white-space: nowrap; text-overflow: ellipsis }
.questions :global(.byline) { display: none }
main :global(.key) { margin-top: 0.2em }

aside {
  display: flex;
  flex-direction: column;
  align-items: center;
  justify-content: center;
  gap: 1.1em;
  padding: 1.5em;
  background: #0005;
  text-align: center;
  overflow-wrap: anywhere;
}
aside :global(.badge) { align-self: center; font-size: 0.8em }
.qr { width: 11.5em; height: 11.5em; flex: none; border-radius: 0.6em; background: white; fill: black; shape-rendering: crispEdges }
.code { color: var(--primary-text); font-size: 2.4em; text-decoration: none }
.rule { font-size: 0.85em }

@media (min-aspect-ratio: 5/4) {
  .projector { grid-template: minmax(0, 1fr) / minmax(0, 1fr) 16em; height: 100dvh; font-size: min(1.6vw, 2.85vh) }

  /* Nobody can scroll a projector, so the title and the byline each get one line. */
  header { flex-wrap: nowrap }
  .speaker { flex: none; max-width: 40% }
  header > *, .feature :global(.byline) { overflow: hidden; white-space: nowrap; text-overflow: ellipsis }
  main :global(.forecast) { flex: none }

  /* If that isn't enough, the rows after the first wrap out of sight. Only then is the question cut. */
  .questions:has(:global(.question)) { display: flex; flex: 0 9999 auto; flex-flow: column wrap; min-height: 4.4em; overflow: hidden }
  .questions :global(.question) { width: 100% }
  .feature { flex: auto; grid-template: auto minmax(0, max-content) max-content / minmax(0, 1fr); min-height: 0 }
  .feature .headline { overflow: hidden }

  /* These lines are set too close for a capital with two accents. */
  .title, .feature .headline { margin-top: calc(-1 * var(--accent-space)); padding-top: var(--accent-space) }
}

@media (prefers-reduced-motion: no-preference) {
  .feature { animation: arrive 0.5s }
}

@keyframes arrive {
  from { opacity: 0; translate: 0 0.6em }
}
