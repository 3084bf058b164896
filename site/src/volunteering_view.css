form { max-width: none }

.change {
  display: flex;
  align-items: center;
  gap: 0.9rem;
  width: 100%;
  min-height: 4rem;
  padding: 0.6rem 1rem;
  border: 1px solid var(--border);
  border-radius: var(--radius);
  cursor: pointer;
}

.change:hover, .change:has(:checked) { background: var(--muted) }
.change:has(:checked) strong { text-decoration: line-through }
.change small { display: block }
.change .badge { flex: none; margin-inline-start: auto; visibility: hidden }
.change:has(:checked) .badge { visibility: visible }
ol { display: grid; gap: 0.5rem; padding-inline-start: 1.25rem }
