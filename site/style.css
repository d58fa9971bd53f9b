@import "stet/look";

/* The build works out the page's colors from this one. `stet doc PAGE-PARTS.look` has the other settings, and the classes. */
@palette { color: #b4451f; gray: warm }

:root {
  --radius: 0.75rem;
  --font-size: 1rem;
  --font-heading: "Iowan Old Style", Charter, Georgia, serif;

  /* Everywhere, the strong color stands for people who are still waiting for an answer. */
  --unserved: #e2622f;
  --served: #e08a6673;
  --stage: linear-gradient(140deg, #452116, #1f1512 70%);
}

p { margin-block: 0 }
form.card { max-width: none }
.account-link { color: inherit; text-decoration: none }

.sign-in { width: 100%; max-width: 24rem; margin-inline: auto }
.signed-out { visibility: hidden }
.sign-in-again { width: 26rem; border: 0; background: none; box-shadow: none }
.sign-in-again[open] { display: grid; gap: 1rem }
.sign-in-again > .row { order: -1 }
.sign-in-again::backdrop { background: var(--background) }
fieldset[name=code] { display: contents }

/* What several screens share. */
.eyebrow {
  display: flex;
  align-items: center;
  gap: 0.5em;
  color: var(--primary-text);
  font: 650 0.8em var(--font-sans);
  letter-spacing: 0.08em;
  text-transform: uppercase;
}
.headline { font: 600 1.5em / 1.25 var(--font-heading); overflow-wrap: anywhere }
.code { font: 700 1.8em / 1.2 ui-monospace, Menlo, Consolas, monospace; letter-spacing: 0.1em }
.questions { margin: 0; padding: 0; list-style: none }
[role=tabpanel] { padding-top: 0 }

.back { min-width: 7.6rem; border-radius: 2rem }
.back[aria-pressed=true] { border-color: var(--primary-text); background: var(--selected); color: var(--primary-text) }

.unsent { position: fixed; z-index: 20; inset: auto 1rem 1rem; max-width: 32rem; margin-inline: auto; box-shadow: var(--shadow-md); overflow-wrap: anywhere }
