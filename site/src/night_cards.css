.live {
  display: flex; flex-wrap: wrap; gap: 1rem; align-items: center; justify-content: space-between;
  padding: 1.75rem; border-radius: 1rem; background: var(--felt); color: var(--cream);
  outline: 1px solid #f0c45c55; outline-offset: -.5rem; text-decoration: none; overflow-wrap: anywhere;
}
.live:focus-visible { outline: 3px solid var(--brass) }
.live h2 { font-size: 1.9rem; margin-block: .2rem }
.live .eyebrow { color: var(--brass) }
.enter {
  display: inline-flex; gap: .5rem; align-items: center; padding: .7rem 1.2rem;
  border-radius: 2rem; background: var(--brass); color: var(--deep-green); font-weight: 600;
}

.planned { display: grid; grid-template-columns: auto 1fr; gap: 1rem; align-content: space-between }
.about { display: grid; gap: .15rem; overflow-wrap: anywhere }
.about > * { margin: 0 }
.about h3 { font-size: 1.2rem }
.guests { grid-column: 1 / -1 }
.guests button { margin-inline-start: auto }
.faces { display: flex; gap: 2px }
.results li { align-items: center }
.results a { font-weight: 600 }

.date-card {
  display: grid; flex: none; place-content: center; width: 2.9rem; height: 4rem;
  border: 1px solid #d9d0b8; border-radius: .4rem; background: var(--cream); color: #1d1b16;
  font-size: .7rem; line-height: 1.15; text-align: center; text-transform: uppercase; rotate: -3deg;
  font-variant-emoji: text;
}
.date-card b { font-family: var(--font-heading); font-size: 1.45rem }
.date-card.red { color: var(--card-red) }
