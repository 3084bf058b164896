form { max-width: none }
hgroup { margin-top: 1.25rem; padding-top: 1.25rem; border-top: 1px solid var(--border) }
.change { display: grid; grid-template-columns: 1fr 1fr auto; align-items: start; gap: 0.75rem }
.change button { margin-top: 1.75rem }
.brought { grid-column: 1 / -1; margin-top: -0.35rem }
.brought .status { white-space: normal }

footer {
  position: sticky;
  bottom: 0;
  padding-block: 0.75rem;
  border-top: 1px solid var(--border);
  background: var(--background);
}

#lost { flex: 1 1 20rem; align-self: center; max-width: none; margin: 0 }
#lost:empty { position: absolute }

@media (max-width: 48rem) {
  .change { grid-template-columns: 1fr auto; margin-bottom: 0.75rem }
  .change button { grid-area: 1 / 2 / 3 }

  /* The nav is along the bottom here. */
  footer { position: static }
}
