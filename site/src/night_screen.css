.night { display: grid; gap: 1.5rem 2.5rem; grid-template-columns: minmax(0, 1fr); align-items: start }
.night > :empty { display: none }
.seated { overflow-wrap: anywhere }

@media (min-width: 64rem) {
  .night { grid-template: auto 1fr / minmax(0, 1fr) 21rem }
  .play { grid-area: 1 / 1 / span 2 }
}
