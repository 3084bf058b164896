.line { display: grid; flex: 1; grid-template-columns: 1fr 12rem auto; align-items: center; gap: 0.5rem }
.wordings { display: flex; flex-wrap: wrap; gap: 0.5rem }
.wordings > div { flex: 1 1 14rem }
label { gap: 0.1rem }
textarea { min-height: 0; resize: none }
textarea.changed { background: var(--tape) }
select { width: 100% }

@media (max-width: 48rem) {
  .line { grid-template-columns: 1fr auto }
  .wordings { grid-column: span 2 }
}
