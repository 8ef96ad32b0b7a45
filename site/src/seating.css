.guests { display: grid; grid-template-columns: 1fr 1fr; gap: .75rem; overflow-wrap: anywhere }
.rules { display: grid; gap: .6rem; margin: 0; padding-inline-start: 1.25rem; list-style: decimal }
.rules li::marker { color: var(--brass-text); font-weight: 700 }
