.toolbar { display: flex; flex-wrap: wrap; justify-content: center; align-items: center; gap: 0.5rem; }

/* In a narrow space the icons stand alone, and their words are left for a screen reader. */
@media (max-width: 40rem), (56rem < width < 70rem) {
  .toolbar { gap: 0.25rem; }
  .words { position: absolute; width: 1px; overflow: hidden; clip-path: inset(50%); }
}
