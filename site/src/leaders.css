.podium {
  display: flex; flex-wrap: wrap; gap: clamp(.4rem, 2vw, 1.5rem); align-items: end; justify-content: center;
  padding: 1.75rem 1rem; border-radius: 1rem; background: var(--felt); outline: 1px solid #f0c45c55; outline-offset: -.5rem; list-style: none;
}
.podium li {
  display: grid; gap: .35rem; justify-items: center; width: min(9rem, 30%); padding: .8rem .4rem;
  border-radius: .6rem; background: var(--cream); color: var(--deep-green); box-shadow: 0 .4rem 1rem #0006;
}
.podium .first { padding-block: 1.3rem; background: linear-gradient(#fbe7ad, var(--brass)) }
.podium b { font-family: var(--font-heading); font-size: clamp(1.2rem, 5vw, 1.9rem); line-height: 1 }
.name { max-width: 100%; overflow: hidden; font-weight: 600; text-overflow: ellipsis; white-space: nowrap }

.race { display: grid; grid-template: 15rem auto / auto 1fr; gap: .4rem .5rem; padding-top: 1rem; font-size: .8rem }
.race svg { width: 100%; height: 100%; overflow: visible; border-block: 1px solid var(--border) }
.race polyline { fill: none; stroke: var(--line); stroke-width: 3; stroke-linejoin: round; stroke-linecap: round; vector-effect: non-scaling-stroke }
.scale { display: grid; align-content: space-between; margin-block: -.55rem; text-align: end }
.dates { display: flex; grid-column: 2; justify-content: space-between }
.legend span::before { content: "● "; color: var(--line) }
.line-0 { --line: var(--chart-1) }
.line-1 { --line: var(--chart-2) }
.line-2 { --line: light-dark(#d6408b, #f48fc0) }
.line-3 { --line: var(--chart-4) }
.line-4 { --line: var(--chart-5) }
