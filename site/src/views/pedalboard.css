/* The columns don't go by the footwork that's written in them, so that the pedals never slide. */
.pedalboard { --row: 1.875rem; display: grid; grid-template-columns: minmax(0, 3fr) minmax(0, 4fr); gap: 5%; user-select: none; }

.side { display: grid; gap: 0.375rem 0.25rem; grid-template-columns: repeat(3, minmax(0, 1fr)); }
.side.right { grid-template-columns: repeat(4, minmax(0, 1fr)); }

.foot-name {
  grid-column: 1 / -1;
  display: flex;
  align-items: center;
  gap: 0.5rem;
  font-size: 0.7rem;
  letter-spacing: 0.08em;
  color: var(--muted-foreground);
}

.foot-name::before, .foot-name::after { content: ""; flex: 1; border-top: 1px solid var(--line); }

.slot { position: relative; height: calc(3 * var(--row)); }

.keys {
  display: grid;
  place-items: center;
  width: 1.75rem;
  height: 100%;
  margin: auto;
  border-radius: 0.5rem;
  background: #060a13;
  box-shadow: 0 1px 0 #ffffff1f;
}

.keys kbd { width: 1.2rem; min-width: 0; padding: 0; text-align: center; }

.tread {
  position: absolute;
  inset: 1px 8% auto;
  height: calc(var(--row) - 2px);
  translate: 0 calc(var(--notch) * var(--row));
  transition: translate 0.18s ease-out;
  display: grid;
  place-items: center;
  border-radius: 0.4rem 0.4rem 0.8rem 0.8rem;
  background: linear-gradient(#fbe9b7, #cfa14a);
  box-shadow: inset 0 -4px 0 var(--tint), 0 3px 6px #0009;
  font-weight: 700;
  line-height: 1;
  color: #2b1a05;
}

.marked .tread { background: #5a2f35; color: #ffc4bb; --tint: var(--felt); }
.slot:hover .tread { filter: brightness(1.1); }
.slot:has(:focus-visible) .tread { outline: 2px solid var(--ivory); outline-offset: 2px; }

.shoe {
  position: absolute;
  top: calc(0.72 * var(--row));
  left: calc(50% - 0.7rem);
  z-index: 1;
  width: 1.4rem;
  fill: #7a3b1c;
  stroke: var(--gold);
  opacity: 0;
  pointer-events: none;
  translate: 0 calc(var(--notch) * var(--row) + 1rem);
  transition: translate 0.18s ease-out, opacity 0.15s;
}

.shoe.down { opacity: 1; translate: 0 calc(var(--notch) * var(--row)); }
.left .shoe { scale: -1 1; }

.instruction { height: 1.25rem; margin: 0.375rem 0 0; text-align: center; font-size: 0.75rem; line-height: 1.25rem; white-space: nowrap; color: var(--muted-foreground); }
.instruction b { display: inline-block; width: calc(4em / 3); border-radius: 50%; line-height: calc(4em / 3); background: var(--gold); color: #2b1a05; }
.move { font-size: 1rem; color: var(--ivory); }
.muffle { color: var(--felt); }

input {
  position: absolute;
  inset: 0;
  width: 100%;
  height: 100%;
  margin: 0;
  writing-mode: vertical-lr;
  appearance: none;
  opacity: 0;
  cursor: pointer;
}

/* With a thumb as tall as a notch, each third of the slider picks the notch that's drawn there. */
input::-webkit-slider-thumb { appearance: none; width: 2.5rem; height: var(--row); }
input::-moz-range-thumb { width: 2.5rem; height: var(--row); }

@media (max-width: 30rem) {
  .pedalboard { --row: 2.375rem; }
  .instruction { font-size: min(0.75rem, 3.15vw); }
  .move { font-size: 1em; word-spacing: -0.15em; }
  .keys kbd { visibility: hidden; }
}
