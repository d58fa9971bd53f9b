.pitch { display: grid; align-content: center; gap: 1rem; padding: 2rem 1.5rem; background: var(--stage); color: var(--foreground) }
.entry { justify-content: center; align-content: center; padding: 1.5rem }

ol { margin: 1.5rem 0 0; padding: 0; list-style: none }
li { flex: 1; color: var(--muted-foreground); font-size: 0.9rem }
li b { display: block; color: var(--foreground); font: 600 1.8rem / 1.7 var(--font-sans) }

/* Each bar is as tall as the share below it. */
li::before {
  content: "";
  display: block;
  height: calc(8rem / var(--divisor));
  margin-top: calc(8rem - 8rem / var(--divisor));
  border-radius: 0.5rem;
  background: var(--served);
}
li:nth-child(1)::before { --divisor: 1; background: var(--unserved) }
li:nth-child(2)::before { --divisor: 2 }
li:nth-child(3)::before { --divisor: 3 }
li:nth-child(4)::before { --divisor: 4 }

@media (min-width: 48rem) {
  .welcome { display: grid; grid-template-columns: 1fr 1fr; min-height: 100dvh }
  .pitch { padding: 3rem 5vw }
  .headline { font-size: clamp(2rem, 3.6vw, 3.5rem); line-height: 1.1 }
  ol { display: flex; gap: 0.8rem }
}
