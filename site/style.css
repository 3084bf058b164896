@import "stet/look";

/* Caramel on parchment. */
@palette { color: #a8500f; gray: warm }

:root {
  --font-size: 16px;
  --font-heading: "Iowan Old Style", "Palatino Linotype", Palatino, Georgia, serif;
  --radius: 10px;
  --background: light-dark(#fdfaf4, #17130f);
  --tape: light-dark(#f7e9c8, #3d301b);
  --better: light-dark(#4c7f45, #86bd7c);
  --worse: light-dark(#b5452f, #ec8c78);
}

h1, h2, h3, p, li, label { overflow-wrap: anywhere }
h1, h2, h3 { font-family: var(--font-heading); letter-spacing: -0.01em }
h1 { font-size: clamp(1.75rem, 4vw, 2.35rem); line-height: 1.15 }
h2 { font-size: 1.4rem }
h3 { font-size: 1.15rem }

.flow > section { border-top: 1px solid var(--border) }
.list > li { align-items: center }
.empty { border: 1px dashed var(--input); border-radius: var(--radius) }
.toasts { --toasts-inset: 4rem 1rem auto auto }
.brand { font-family: var(--font-heading); font-size: 1.15rem }
.account-link { display: flex; text-decoration: none }
.titled { display: flex; flex-wrap: wrap; align-items: center; gap: 0.2rem 0.6rem }
.titled > * { margin: 0 }
.short-form { max-width: 28rem }

/* Stet lists what was typed in a form that has gone, and gives it no direction of its own. */
.draft dd { width: fit-content; unicode-bidi: plaintext }

.eyebrow {
  display: flex;
  align-items: center;
  gap: 0.4rem;
  color: var(--primary-text);
  font: 600 0.8rem var(--font-sans);
  letter-spacing: 0.07em;
  text-transform: uppercase;
}

/* A main column with a card beside it, or under it on a phone. */
.with-aside { display: grid; align-items: start; gap: 1.5rem; grid-template-columns: minmax(0, 1fr) }

@media screen and (min-width: 60rem) {
  .with-aside { grid-template-columns: minmax(0, 1fr) 24rem }
}

/* A batch's code looks like the masking tape on its tin. */
.tape {
  display: inline-block;
  padding: 0.05em 0.6em;
  background: var(--tape);
  color: var(--foreground);
  font-family: ui-monospace, "Courier New", monospace;
  font-weight: 700;
  letter-spacing: 0.08em;
  clip-path: polygon(0 0, 100% 0, 97% 25%, 100% 50%, 97% 75%, 100% 100%, 0 100%, 3% 75%, 0 50%, 3% 25%);
  rotate: -2deg;
}

@media print {
  .screen-only, .shell > header { display: none }
}

/* Signing in */
.welcome {
  display: grid;
  grid-template-columns: repeat(auto-fit, minmax(min(22rem, 100%), 1fr));
  align-content: center;
  align-items: center;
  gap: 3rem;
  max-width: 62rem;
  min-height: 100dvh;
  margin-inline: auto;
  padding: 2rem 1.25rem;
}

.welcome > .stack:first-child { gap: 1.5rem }
.welcome > .stack:first-child h1 { font-size: clamp(2.1rem, 5vw, 3.2rem) }
.sign-in { width: 100%; max-width: 24rem; margin-inline: auto }
.signed-out { visibility: hidden }
.sign-in-again { width: 26rem; border: 0; background: none; box-shadow: none }
.sign-in-again[open] { display: grid; gap: 1rem }
.sign-in-again > .row { order: -1 }
.sign-in-again::backdrop { background: var(--background) }
fieldset[name=code] { display: contents }
