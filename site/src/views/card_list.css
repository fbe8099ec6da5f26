.cards { display: grid; grid-template-columns: repeat(auto-fill, minmax(6rem, 1fr)); gap: 0.375rem; margin: 0; padding: 0; }

/* The handle, the key, the pin and the bin share the top row of a card. */
.cards :global(li) {
  display: grid;
  grid-template: auto 1fr / 1.5rem 1fr 1.5rem 1.5rem;
  place-items: center;
  gap: 0;
  margin: 0;
  padding: 0;
  border: 1px solid transparent;
  border-radius: 0.5rem;
  background: var(--raised);

  /* A scroll is rounded to the nearest pixel, which would otherwise clip the card's edge. */
  scroll-margin-block: 0.5px;
}

.cards :global(li:has(.kept[aria-pressed="true"])) { border-color: var(--gold); color: var(--gold); }
.cards :global(li.lifted) { background: #3a4e78; outline: 3px dashed var(--ivory); outline-offset: 1px; --muted-foreground: var(--ivory); }

.kept { grid-area: 2 / 1 / 3 / 5; place-self: stretch; display: grid; justify-content: center; justify-items: center; align-content: start; gap: 0; padding: 0 0 0.25rem; }
.kept:hover { color: var(--gold); }
.name { font: 1.05rem/1.15 var(--font-heading); text-align: center; white-space: normal; }
.moves, .lacks { font-size: 0.72rem; color: var(--muted-foreground); text-align: center; white-space: normal; }
.muffle, .lacks { color: var(--felt); }
.pin, .remove { display: grid; place-content: center; width: 1.5rem; height: 1.5rem; color: var(--muted-foreground); }
.pin :global(svg), .remove :global(svg) { width: 0.8rem; }
.pin { grid-column: 3; }
.pin:hover, .pin[aria-pressed="true"] { color: var(--gold); }
.pin[aria-pressed="true"] :global(svg) { fill: currentColor; }
.remove:hover { color: var(--felt); }
