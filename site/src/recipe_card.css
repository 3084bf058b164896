.recipe { padding: clamp(1rem, 3vw, 2rem) }
.heading { margin-bottom: 1.5rem; padding-bottom: 1rem; border-bottom: 3px double var(--primary) }

.parts { display: flex; flex-wrap: wrap; gap: 1.5rem 2.5rem }
.parts > div { flex: 2 1 11rem }
.parts > .method { flex: 3 1 18rem }

ul, ol { margin: 0.5rem 0 0; font: 1.1rem / 1.45 var(--font-heading) }
li { margin: 0; padding-block: 0.4rem; white-space: pre-line; unicode-bidi: plaintext }
.ingredients { padding: 0; list-style: none }
.ingredients li { border-bottom: 1px solid var(--border) }

/* A step's number is at the side where it starts, so each step makes its own room for that. */
.steps { padding: 0 }
.steps li { margin-inline-start: 1.6rem }
.steps li::marker { color: var(--primary-text); font-weight: 700 }
mark { background: var(--tape); color: inherit }
