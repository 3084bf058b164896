.scale { display: grid; grid-template-columns: repeat(9, 1fr); gap: 0.2rem; padding: 0; border: 0 }
.scale :global(.field-error) { order: 1; grid-column: 1 / -1 }

.scale label {
  position: relative;
  display: flex;
  align-items: center;
  justify-content: center;
  width: auto;
  height: 2.75rem;
  border: 1px solid var(--input);
  border-radius: 6px;
  font-weight: 600;
}

/* Each radio button is invisible, and covers its number. */
.scale input { position: absolute; inset: 0; width: 100%; height: 100%; margin: 0; opacity: 0; cursor: pointer }
.scale label:hover { background: var(--tape) }
.scale label:has(:checked) { border-color: var(--primary); background: var(--primary); color: var(--primary-foreground) }
.scale label:has(:focus-visible) { outline: 2px solid var(--ring); outline-offset: 2px }

.meaning { margin-top: 0.4rem; text-align: center }
