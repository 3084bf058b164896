.average { font: 700 1.25rem var(--font-heading) }
.track { position: relative; display: block; width: clamp(8rem, 30vw, 24rem); height: 2rem; margin-inline: auto }
.track::after { content: ""; position: absolute; inset: 0 50%; border-left: 1px solid var(--input) }
.bar { position: absolute; inset: 0.45rem auto 0.45rem 50%; border-radius: 0 4px 4px 0; background: var(--better) }
.bar.worse { inset-inline: auto 50%; border-radius: 4px 0 0 4px; background: var(--worse) }
.effects :global(:is(th, td):nth-child(2)) { text-align: center }
.tentative { outline: 1px dashed; outline-offset: -1px; background: none }
