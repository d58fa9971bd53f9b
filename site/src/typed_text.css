/* How far a letter's accents may reach beyond its line. That's enough for a capital with two. */
:global(:root) { --accent-space: 0.25em }

/* Stet's `dialog.confirm` draws its detail itself, so that can only be reached by its id. */
:global(#confirm-detail) { unicode-bidi: plaintext }
.clipped, :global(#confirm-detail) { clip-path: inset(calc(-1 * var(--accent-space)) calc(-1 * var(--accent-space)) -0.15em) }

/* A button may be just below a name. */
.name { clip-path: inset(calc(-1 * var(--accent-space)) calc(-1 * var(--accent-space)) 0) }

/* Some accents stack sideways, and would widen the page even when they're clipped. */
:global(.holds-typed) { contain: layout }

/* In a sentence it's a box, which can be clipped, and which takes lines of its own if it needs them. Text that runs from the right always needs those. */
.boxed, .runs-on:dir(rtl) { display: inline-block; max-width: 100% }
q:dir(rtl) { quotes: "”" "“" }

/* The clamp hides its overflow, so the quote needs no box. */
.two-lines { display: -webkit-box; -webkit-box-orient: vertical; -webkit-line-clamp: 2; overflow: hidden; margin-top: calc(-1 * var(--accent-space)); padding-top: var(--accent-space) }
.two-lines q:dir(ltr) { display: inline; clip-path: none }

/* But it would cut its last line on the right, which isn't the end of text that runs from there. */
.two-lines:has(q:dir(rtl)) { display: block }
.two-lines q:dir(rtl) { overflow-x: clip; white-space: nowrap; text-overflow: ellipsis }

/* Otherwise each line of the field would go by its own first letter. */
:global(textarea[dir=auto]) { unicode-bidi: isolate }
