main {
  --desk-width: clamp(27rem, 44vw, 35rem);
  display: grid;
  grid-template-columns: minmax(0, 1fr) var(--desk-width);
  align-items: start;
  gap: 1.25rem;
  max-width: 104rem;
  margin: 0 auto;
  padding: 0 1.25rem 0 0.5rem;
  background: none;
}

/* The harp stays within reach while the desk scrolls. */
.stage {
  position: sticky;
  top: 0;
  display: flex;
  flex-direction: column;
  align-items: center;
  justify-content: center;
  gap: 0.75rem;
  height: 100dvh;
}

.instrument {
  position: relative;
  container-type: inline-size;
  width: min(100%, 100dvh - 5.5rem);
}

.corner { position: absolute; right: 3%; bottom: 2cqw; width: 38%; pointer-events: none; }

hgroup { position: absolute; top: 0; right: 3%; display: block; text-align: right; }
h1 { margin: 0; font-size: 5.4cqw; font-weight: 400; font-style: italic; line-height: 1.1; color: var(--gold); }
hgroup p { width: 40cqw; margin: 0.6cqw 0 0 auto; font-size: 2.1cqw; line-height: 1.35; }

.desk { display: grid; grid-template-columns: minmax(0, 1fr); gap: 0.625rem; padding: max(0.75rem, 50dvh - 23.75rem) 0 0.75rem; }

/* On a small laptop, this leaves room for the first row of cards. */
@media (min-width: 56rem) and (max-height: 47.5rem) {
  .desk { gap: 0.375rem; padding-top: 0.375rem; }
  .desk :global(.panel) { gap: 0.375rem; padding-block: 0.375rem 0.5rem; }
}

@media (max-width: 56rem) {
  main { grid-template-columns: minmax(0, 1fr); gap: 0; padding: 0.75rem 0.625rem; }
  .stage { position: static; height: auto; }
  .instrument { width: min(100%, 90dvh); }
  hgroup { position: static; margin-bottom: 0.5rem; text-align: center; }
  h1 { font-size: 1.9rem; }
  hgroup p { width: auto; text-wrap: balance; font-size: 0.875rem; }
  .desk { padding-top: 0.75rem; }
}

/* Notices keep clear of the cards. Beside the desk they go over the harp, above its buttons. In one
   column the sketch comes last, so they go at the top. */
main :global(.toasts) { --toasts-inset: auto calc(max(0rem, 50vw - 52rem) + var(--desk-width) + 2.5rem) 4.5rem auto; }

@media (max-width: 56rem) {
  main :global(.toasts) { --toasts-inset: 0.75rem 1rem auto auto; }
}
