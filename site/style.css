@import "stet/look";

@palette { color: #14684a; gray: warm }

:root {
  --font-heading: "Iowan Old Style", "Palatino Linotype", Palatino, Georgia, "Liberation Serif", serif;
  --felt: radial-gradient(ellipse at 50% 35%, #1c7a56, #0e4c36 75%);
  --deep-green: #0b2a20;
  --cream: #fbf6e9;
  --brass: #f0c45c;
  --brass-text: light-dark(#85600a, #f0c45c);
  --card-red: #b3261e;
}

h1 { font-size: 2rem; overflow-wrap: anywhere }
h2 { font-family: var(--font-heading); font-size: 1.4rem }
.brand { font-family: var(--font-heading); font-size: 1.2rem }
.brand svg { fill: currentColor }
.emblem { width: 2.5rem; height: 2.5rem; color: var(--primary-text) }
.eyebrow { font-size: .75rem; font-weight: 600; letter-spacing: .1em; text-transform: uppercase }

.figures a { font-weight: 600 }
.figures tr:has(.me) { --row-background: var(--selected) }

/* On a phone the columns close up, so that no figure is cut off. */
@media (max-width: 40rem) {
  .figures :is(th, td) { min-width: 0; padding-inline: .3rem }
  .figures th svg { display: none }
  .figures .wrap { overflow-wrap: anywhere }
}

/* These are pressed by someone who is holding cards in their other hand. */
.night .stack > button { width: 100%; min-height: 2.6rem }

.sign-in { width: 100%; max-width: 24rem; margin: 6vh auto 0 }
.sign-in button { width: 100% }
body:has(.sign-in):not(:has(.shell)) { min-height: 100dvh; background: var(--felt) }
.signed-out { visibility: hidden }
.sign-in-again { width: 26rem; border: 0; background: none; box-shadow: none }
.sign-in-again[open] { display: grid; gap: 1rem }
.sign-in-again > .row { order: -1 }
.sign-in-again::backdrop { background: var(--background) }
fieldset[name=code] { display: contents }
