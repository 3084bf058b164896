.columns { --gap: 1.5rem 3rem }
.wording { display: grid; align-content: start; gap: 0.4rem; font: 1.1rem / 1.5 var(--font-heading) }

/* Each diff is of one line, so it needs no count of paragraphs. */
.wording :global(:is(.prose-toolbar, .prose-note)) { display: none }

figure { margin: 0 }
figcaption { margin-top: 0.4rem; font-size: 0.8rem; text-align: center }
.piles { display: flex; align-items: end }
.pile { flex: 1; min-width: 0; color: var(--muted-foreground); text-align: center }
.pile.better { color: var(--better) }
.pile.worse { color: var(--worse) }
.pile small { display: block; border-top: 1px solid var(--input) }
.dots { display: flex; flex-wrap: wrap-reverse; justify-content: center; gap: 3px; max-width: 2.2rem; min-height: 2rem; align-content: flex-start; margin: 0 auto 4px }
.dot { width: 0.95rem; height: 0.95rem; border-radius: 50%; background: currentColor }

.rounds { display: flex; flex-wrap: wrap; gap: 0.4rem 2rem; padding: 1rem 0 0; border-top: 1px solid var(--border); list-style: none }
.rounds li { margin: 0 }

.remarks {
  display: grid;
  grid-template-columns: repeat(auto-fill, minmax(min(20rem, 100%), 1fr));
  gap: 0.75rem 1.5rem;
  padding: 1rem 0 0;
  border-top: 1px solid var(--border);
}

.remarks li { display: flex; align-items: baseline; gap: 0.6rem; margin: 0 }
.remarks .badge { flex: none }
