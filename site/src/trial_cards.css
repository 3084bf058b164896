.trial-cards {
  display: grid;
  grid-template-columns: repeat(auto-fill, minmax(min(19rem, 100%), 1fr));
  gap: 1rem;
  padding: 0;
  list-style: none;
}

li { position: relative; display: flex; flex-direction: column; gap: 0.75rem; margin: 0 }
li:hover { border-color: var(--primary) }
h3 { font-size: 1.3rem }
a { color: inherit; text-decoration: none }

/* The title's link covers the whole card. */
a::after { content: ""; position: absolute; inset: 0 }

.changes { display: flex; flex: 1; flex-wrap: wrap; align-content: start; gap: 0.35rem }
.changes span { padding: 0.1rem 0.55rem; border-radius: 3px; background: var(--tape); font-size: 0.85rem }
