.tiles { --tile-width: 13rem; gap: 0.625rem }

.candidate {
  display: grid;
  justify-content: start;
  justify-items: start;
  gap: 0.375rem;
  width: 100%;
  height: 100%;
  padding: 0.875rem;
  border: 1px solid rgb(255 255 255 / 0.12);
  border-radius: var(--radius);
  background: rgb(255 255 255 / 0.06);
  font-size: 1.05rem;
  text-align: start;
  white-space: normal;
  opacity: 1;
  transition: translate 0.15s, background 0.15s;
}

.candidate:disabled { cursor: default }
.candidate:enabled { border-color: rgb(255 255 255 / 0.4); background: rgb(255 255 255 / 0.12) }
.candidate:enabled:hover { border-color: var(--gold); background: rgb(255 255 255 / 0.2); translate: 0 -2px }
.note { color: var(--muted-foreground); font-size: 0.8rem }
fieldset { display: contents }
