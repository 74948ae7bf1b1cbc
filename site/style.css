@import "stet/look";

@palette { color: #4f3cc9; gray: warm }

:root { --font-heading: "Iowan Old Style", "Palatino Linotype", Georgia, "Liberation Serif", serif }

/* A grid of cards, with as many columns as fit. */
.tiles {
  display: grid;
  grid-template-columns: repeat(auto-fill, minmax(min(100%, var(--tile-width, 20rem)), 1fr));
  gap: 0.875rem;
  padding: 0;
  list-style: none;
}

.sign-in { width: 100%; max-width: 24rem; margin-inline: auto }
.signed-out { visibility: hidden }
.sign-in-again { width: 26rem; border: 0; background: none; box-shadow: none }
.sign-in-again[open] { display: grid; gap: 1rem }
.sign-in-again > .row { order: -1 }
.sign-in-again::backdrop { background: var(--background) }
fieldset[name=code] { display: contents }
