.introduction { width: fit-content; max-width: 46rem; padding-bottom: 0.75rem; font: 1.15rem / 1.5 var(--font-heading); white-space: pre-line; unicode-bidi: plaintext }
