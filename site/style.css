@import "stet/look";

@palette { color: #4f3cc9; gray: warm }

:root {
  --font-size: 15px;
  --font-heading: "Iowan Old Style", "Palatino Linotype", Georgia, "Liberation Serif", serif;
  --gold: #f5c451;
  --night: #231a5c;
  --regret: light-dark(#b4232f, #ff9d9d);
  --regret-tint: light-dark(#fdeceb, #3d1d20);
  --upset-line: #dd9a12;
}

/* The dark panel for whatever everyone is watching. */
.spotlight {
  --muted-foreground: #cfc8f5;
  --primary-text: var(--gold);
  --rank-background: var(--gold);
  --rank-color: var(--night);
  display: grid;
  gap: 1.125rem;
  padding: clamp(1.125rem, 3vw, 2rem);
  border-radius: calc(2 * var(--radius));
  background: radial-gradient(90% 160% at 100% 0%, #5843d6, transparent 70%), var(--night);
  color: white;
}

.spotlight :is(h1, h2) { font: 700 clamp(1.5rem, 3.5vw, 2.125rem) / 1.15 var(--font-heading) }
.eyebrow { color: var(--primary-text); font-size: 0.75rem; font-weight: 700; letter-spacing: 0.08em; text-transform: uppercase }

/* These have names and titles, which may be one long word. */
.spotlight, hgroup { overflow-wrap: anywhere }

/* A table's cell that has a name in it. On a phone, one fits beside the pinned column, which is another. */
.named { display: block; width: max-content; max-width: 36vw; overflow: hidden; white-space: normal; overflow-wrap: anywhere }

.description { max-width: 46rem; white-space: pre-line }

/* A grid of cards, with as many columns as fit. */
.tiles {
  display: grid;
  grid-template-columns: repeat(auto-fill, minmax(min(100%, var(--tile-width, 20rem)), 1fr));
  gap: 0.875rem;
  margin: 0;
  padding: 0;
  list-style: none;
}

.tiles > * { margin: 0 }

.welcome {
  display: flex;
  flex-wrap: wrap;
  place-content: center;
  gap: 1.5rem;
  min-height: 100dvh;
  padding: 1rem;
}

.welcome > .spotlight { flex: 0 1 30rem }
.welcome > .sign-in { margin: 0 }

.sign-in { width: 100%; max-width: 24rem; margin-inline: auto }
.signed-out { visibility: hidden }
.sign-in-again { width: 26rem; border: 0; background: none; box-shadow: none }
.sign-in-again[open] { display: grid; gap: 1rem }
.sign-in-again > .row { order: -1 }
.sign-in-again::backdrop { background: var(--background) }
fieldset[name=code] { display: contents }
