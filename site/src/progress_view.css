.stats { display: grid; grid-template-columns: repeat(3, 1fr) }
h2 { margin-top: 1rem }
