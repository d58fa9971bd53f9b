/* On a phone, this is one line until something is typed, which leaves room for the queue. */
@media (max-width: 40rem) {
  form.card { gap: 0.5rem; padding: 0; border: 0; background: none; box-shadow: none }
  .prompt { position: absolute; clip-path: inset(50%) }
  .blank textarea { height: 2.6rem; min-height: 0; resize: none }
  .blank > small, .blank > .row { display: none }
}
