.introduction { max-width: 46rem; font: 1.15rem / 1.5 var(--font-heading); white-space: pre-line }
