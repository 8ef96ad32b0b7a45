.purse { display: grid; grid-template-columns: 1fr 1fr; gap: 1rem; margin: 0 }
.purse dd { margin: 0; font-family: var(--font-heading); font-size: 2.2rem; font-weight: 700; line-height: 1.1 }
.purse > :first-child dd { color: var(--brass-text) }
