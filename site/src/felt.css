/* The seats are laid out in a grid, and the table is drawn under them, so any number fit. */
.felt {
  position: relative; isolation: isolate; display: grid; gap: 1rem .5rem; color: var(--cream);
  grid-template:
    "head far foot" minmax(5rem, auto)
    "head middle foot" minmax(8rem, auto)
    "head near foot" minmax(5rem, auto) / 6.5rem 1fr 6.5rem;
}
.felt::before {
  content: ""; position: absolute; z-index: -1; inset: 2.75rem 2.25rem;
  border: .9rem solid #4a2c1a; border-radius: 12rem; background: var(--felt);
  box-shadow: inset 0 0 0 2px #f0c45c66, inset 0 0 2.5rem #0008, 0 0 0 2px #2c190d, 0 1rem 2rem -.75rem #0008;
}

.side { display: flex; flex-wrap: wrap; gap: 1rem .4rem; align-items: center; justify-content: space-evenly; margin: 0; padding: 0; list-style: none }
.side-0 { grid-area: head }
.side-1 { grid-area: far }
.side-2 { grid-area: foot }
.side-3 { grid-area: near; flex-direction: row-reverse }

.middle { grid-area: middle; display: grid; gap: .2rem; place-content: center; justify-items: center; text-align: center }
.middle p { margin: 0 }
.middle b { font-family: var(--font-heading); font-size: 3rem; line-height: 1 }
.middle .eyebrow { color: var(--brass) }
.trophy { width: 2.5rem; height: 2.5rem; color: var(--brass) }

.plate {
  position: relative; display: grid; gap: .15rem; justify-items: center; width: 6.5rem; padding: .7rem .35rem .45rem;
  border: 2px solid #35594b; border-radius: .8rem; background: var(--deep-green); box-shadow: 0 .3rem .7rem #0005;
  transition: background-color .4s, border-color .4s;
}
.crowded .plate { width: 5.25rem }
.crowded .ribbon { padding-inline: .2rem; letter-spacing: 0 }
.name { max-width: 100%; overflow: hidden; font-size: .85rem; font-weight: 600; text-overflow: ellipsis; white-space: nowrap }
.amount { display: flex; flex-wrap: wrap; gap: 0 .35rem; align-items: end; justify-content: center; color: var(--brass); font-size: 1.2rem; font-weight: 700; line-height: 1.2 }
.mine { border-color: var(--cream) }
.starred { border-color: var(--brass); box-shadow: 0 0 1.25rem #f0c45c77 }
.out { border-color: #4a4a47; background: #2c2d2b; color: #b9b8b2 }
.out > :global(.avatar) { background: #4a4a47; color: inherit }
.out .amount { color: inherit; font-size: 1rem; font-weight: 500 }
.ribbon {
  position: absolute; top: -.7rem; padding: .05rem .45rem; border-radius: .25rem; background: var(--brass); color: var(--deep-green);
  font-size: .62rem; font-weight: 700; letter-spacing: .05em; text-transform: uppercase; white-space: nowrap;
}

.chips { display: grid; gap: 1px; margin-bottom: .3rem }
.chips i { width: 1.1rem; height: 3px; border-radius: 2px; background: repeating-linear-gradient(90deg, #d9423a 0 4px, var(--cream) 4px 6.5px) }
.chips i:nth-child(even) { translate: 1px }

/* On a phone the table stands on its end. */
@media (max-width: 40rem) {
  .felt {
    gap: .75rem .25rem;
    grid-template:
      "head head head" minmax(3rem, auto)
      "near middle far" minmax(10rem, auto)
      "foot foot foot" minmax(3rem, auto) / 6rem 1fr 6rem;
  }
  .felt::before { inset: 1.5rem 2rem; border-width: .7rem }
  .side-1 { flex-flow: column }
  .side-3 { flex-flow: column-reverse }
  .plate { width: 6rem }
  .middle b { font-size: 2.2rem }
}
