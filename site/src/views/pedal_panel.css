.row { --gap: 0.125rem; }

/* In one column the pedals come first, so that they share a screen with the strings. */
@media (max-width: 56rem) {
  section { order: -1; }
}
