.phase { --gap: 0.75rem; margin-top: 2rem }
.tournament > * { margin: 0 }
.tournament { position: relative; display: grid; align-content: start; gap: 0.375rem; overflow-wrap: anywhere }
.tournament:hover { border-color: var(--primary) }
.tournament h3 { font: 700 1.3rem / 1.2 var(--font-heading) }
.tournament a { color: inherit; text-decoration: none }

/* The title's link covers the whole card. */
.tournament a::after { content: ""; position: absolute; inset: 0 }
.headline { color: var(--primary-text); font-weight: 600 }

.to-do {
  display: flex;
  align-items: center;
  justify-content: space-between;
  gap: 1rem;
  height: 100%;
  padding: 0.875rem 1rem;
  border: 1px solid rgb(255 255 255 / 0.4);
  border-radius: var(--radius);
  background: rgb(255 255 255 / 0.12);
  color: inherit;
  text-decoration: none;
}

.to-do:hover { border-color: var(--gold) }
.to-do span { display: grid; overflow-wrap: anywhere }
